// Whether an action's station or question is retired, which sets the action aside.
import ./action { ActionKey }
import ./state { State }

pub data Retired { station: Bool, question: Bool }

// A list asks about every action, so this reads the stations and the checklist just once.
pub type Retirements { retired_station_ids: Set<Text>, asked_question_ids: Set<Text> }

pub fn Retirements.new(db: State) -> Retirements { at_stations(db, db.stations.all().keys()) }

// For one action, which needn't wait for the other stations to be read.
pub fn of_action(db: State, key: ActionKey) -> Retired { at_stations(db, [key.station_id]).of(key) }

fn at_stations(db: State, station_ids: [Text]) -> Retirements {
  Retirements {
    retired_station_ids: Set.of(station_ids.filter(id => db.stations.get(id)?.is_retired == true)),
    asked_question_ids: Set.of(db.checklist.map(id => db.wording(id).question_id)),
  }
}

pub fn Retirements.of(self, key: ActionKey) -> Retired {
  Retired {
    station: @retired_station_ids.has(key.station_id),
    question: not @asked_question_ids.has(key.question_id),
  }
}
