// Takes buses out of a plan by augmenting paths.
//
// Each connection that a plan uses saves a bus. A search begins with the trips that end a day, and
// tries each on the trips that could follow it. If it takes a follower from another trip, that trip
// looks for a new one in turn. When the search reaches a trip that starts a day, making all of
// those swaps joins two days. When it can't, the trips that it has seen show that nothing could.
import ./bound { Bound, Role }
import ./connections { Connections }
import ./plan { Plan }
import ./timetable { Timetable }

pub data Rematched { plan: Plan, bound: Bound }

// For each trip, what its bus runs just after it and just before it.
type Links { next: List<Size?>, previous: List<Size?> }

type Search {
  is_seeking: List<Bool>,   // Whether the trip needs a new follower.
  wanted_by: List<Size?>,   // The first such trip that this one could follow.
  untried_pull_outs: Size,  // How many pull-outs are too soon for every seeker so far.
  day_start: Size? = none,  // A wanted trip that follows no other, which ends the search.
}

// `old_plan` has to be workable.
pub fn minimize_fleet(table: Timetable, connections: Connections, old_plan: Plan) -> Rematched {
  var links = Links.of(old_plan, table.trips.size)
  loop {
    search = links.search(connections)
    day_start = search.day_start
      else return Rematched { plan: Plan.chained(table, links.next), bound: search.bound() }
    links.augment(search, day_start)
  }
}

fn Links.of(workable: Plan, trip_count: Size) -> Links {
  var links = Links { next: List.filled(trip_count, none), previous: List.filled(trip_count, none) }
  for day in workable.days {
    for at in 1..day.size { links.join(day[at - 1], day[at]) }
  }

  links
}

fn Links.join(edit self, first: Size, second: Size) {
  @next[first] = second
  @previous[second] = first
}

// Goes breadth first, so that it finds a path with the fewest swaps.
fn Links.search(self, connections: Connections) -> Search {
  var search = Search {
    is_seeking: @next.map(follower => follower is none),
    wanted_by: List.filled(@next.size, none),
    untried_pull_outs: connections.pull_outs.size,
  }

  var seekers = Deque<Size>()
  for trip, ends_day in search.is_seeking {
    if ends_day { seekers.push_back(trip) }
  }

  while seekers.pop_front() is some(seeker) {
    for follower in search.want_followers(connections, seeker) {
      displaced = @previous[follower] else return Search { ..search, day_start: follower }
      search.is_seeking[displaced] = true
      seekers.push_back(displaced)
    }
  }

  search
}

// Marks and returns the trips that could follow `seeker`, and weren't wanted yet. Their order
// decides which path is found first, and so which rematched plan is reported.
fn Search.want_followers(edit self, connections: Connections, seeker: Size) -> List<Size> {
  var followers = List<Size>()

  // If a departure is already wanted, so are all the later ones from its stop. So a stop's queue is
  // walked forwards, as far as the first that's wanted.
  for earliest in connections.earliest[seeker] {
    if @wanted_by[earliest] is not none { continue }  // Most are, so this saves finding the queue.
    for follower in connections.queue_from(earliest) {
      if @wanted_by[follower] is not none { break }
      @wanted_by[follower] = seeker
      followers.push(follower)
    }
  }

  // That doesn't hold of the depot's queue, since any pull-out's trip may be wanted directly. So a
  // count says how far it has been tried, and each seeker goes on backwards from there.
  while @untried_pull_outs > connections.missed_pull_outs[seeker] {
    @untried_pull_outs -= 1
    follower = connections.pull_outs[@untried_pull_outs]
    if @wanted_by[follower] is not none { continue }
    @wanted_by[follower] = seeker
    followers.push(follower)
  }

  followers
}

// Makes the swaps along the path, from `day_start` back to a trip that ended a day.
fn Links.augment(edit self, search: Search, day_start: Size) {
  var unserved: Size? = day_start
  while unserved is some(follower) {
    seeker = search.wanted_by[follower] else panic("the search reached each trip on its path")
    unserved = @next[seeker]
    @join(seeker, follower)
  }
}

// After a search that found nothing, every wanted trip has displaced one seeker. So the seekers
// outnumber the wanted trips by those that end a day, which is one for each bus.
fn Search.bound(self) -> Bound {
  roles =
    List.filled_by(@is_seeking.size, trip => role(@is_seeking[trip], @wanted_by[trip] is not none))

  Bound { roles }
}

table role(is_seeking: Bool, is_wanted: Bool) -> Role {
  true  | false => :key
  true  | true  => :later
  false | true  => :bridge
  false | false => :other
}
