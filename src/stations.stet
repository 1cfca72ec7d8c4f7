// The routes by which the chief sets up stations, and sees which of them are holding up the day.
import error
import format
import json { Json }
import server/http { Created, Reply, Request, Response, SignedIn, Staff }
import server/verbs { Verbs }
import ./accounts
import ./exam
import ./holdups { Holdup }
import ./names
import ./state { database }
import ./station { MaxCrews, Station }

pub fn add_routes(edit router: http.Router<Text>) {
  router.read("GET /stations", list)
  router.read("GET /holdups", list_holdups)
  router.write("PUT /stations/:id/capacity", set_capacity)
  router.write("DELETE /stations/:id", remove)

  // Six full checklists don't fit in the usual limit on a body.
  router.with(http.Options { max_body: 1 << 20 }, group => {
    // allow(mass-assignment): The chief sets every field of a station.
    group.write("POST /stations", add)
  })
}

data StationView is Json { id: Text, station: format.Flat<Station> }
data StationList is Json { stations: List<StationView> }

fn view(id: Str, station: Station) -> StationView {
  StationView { id, station: format.Flat(station) }
}

fn list(_: SignedIn<Text>, request: Request) -> StationList {
  database.read(request, state => {
    StationList { stations: state.stations.all().map(row => view(row.key(), row.value())) }
  })
}

fn add(chief: Staff<Text>, request: Request, station: Station) -> Response {
  names.check_readable("name", station.name)
  for i, role in station.roles { names.check_readable("roles[{i}].name", role.name) }
  if not names.are_distinct(station.role_names()) {
    fail error.with_field(error.bad_request("must have different names"), "roles")
  }

  database.write(request, chief, (state, tx) => {
    id = tx.new_id()
    if state.stations_named(station.name) > 0 {
      fail error.conflict("another station has that name", code: "taken")
    }

    state.stations.insert(id, station)
    Created(view(id, station)).respond()
  })
}

// The field has to be sent, so that only a null lifts the limit.
data Capacity is Json { max_crews: MaxCrews?? }

fn set_capacity(chief: Staff<Text>, request: Request, id: Str, sent: Capacity) -> Response {
  max_crews = error.check_field("max_crews", sent.max_crews, "is needed")
  database.write(request, chief, (state, _) => {
    station = Station { ..error.found(state.stations.get(id)), max_crews }
    state.stations.put(id, station)
    http.json_of(200, view(id, station))
  })
}

fn remove(chief: Staff<Text>, request: Request, id: Str) -> Response {
  database.write(request, chief, (state, _) => {
    exam.remove_station(edit state, id)
    http.empty(204)
  })
}

data HoldupList is Json { stations: List<Holdup> }

fn list_holdups(_: Staff<Text>, request: Request) -> HoldupList {
  now = Clock.now()
  disabled = accounts.disabled_ids(database.members())
  database.read(request, state => HoldupList { stations: holdups.list(state, disabled, now) })
}
