// The studio's details: where to bring a top, and whose clock says what day it is.
import calls { Edit }
import text_search
import tzdata
import server/backend { Staff, User }
import ./state { Directions, State, Studio }

// The zone is optional only because its field can be cleared.
pub data Settings { directions: Directions, time_zone: Text? }

fn Settings.new(studio: Studio) -> Settings {
  Settings { directions: studio.directions, time_zone: studio.time_zone }
}

export query settings(_user: User, db: State) -> Settings { Settings(db.studio) }

export mutation save(_: Staff, edit db: State, change: Edit<Settings>) -> Settings {
  settings = change.over(Settings(db.studio))
  time_zone = settings.time_zone else ""
  if tzdata.load(time_zone) is none { fail calls.invalid("Choose a time zone from the list.") }
  db.studio = Studio { ..db.studio, directions: settings.directions, time_zone }
  settings
}

// The first few zones whose names have what was typed, such as "new york".
export query time_zones(_: Staff, typed: Text) -> List<Text> {
  var found = tzdata.names().filter(name => {
    text_search.contains(name.replace("_", " "), typed.replace("_", " "))
  })

  found.truncate(20)
  found
}
