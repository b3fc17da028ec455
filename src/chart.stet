// The chart of the bay, which anyone may read.
import json { Json }
import server/http { Anyone }
import server/verbs { Verbs }
import ./bay { AgeGroup, Bed, Wind, age_groups }
import ./logbook
import ./survey

pub fn add_routes(edit router: http.Router<Text>) { router.read("GET /bay", show) }

data Chart is Json { beds: List<BedView>, ages: List<AgeGroup>, dollars: Dollars }

data Dollars is Json {
  fuel_per_tow: Int = logbook.fuel_per_tow,
  fuel_per_mile_out: Int = logbook.fuel_per_mile_out,
  yearly_grant: Int = survey.yearly_grant,
  survey_charter: Int = survey.charter_fee,
  survey_per_mile_out: Int = survey.fee_per_mile_out,
  survey_per_station: Int = survey.fee_per_station,
}

data BedView is Json {
  bed: Bed,
  about: Text,
  size: Int,
  miles_out: Int,
  westerly_drift_percent: Map<Text, Int>,
  easterly_drift_percent: Map<Text, Int>,
}

fn show(_: Anyone) -> Chart {
  Chart { beds: Bed.all.map(bed => view_of(bed)), ages: copy age_groups[..], dollars: Dollars {} }
}

fn view_of(bed: Bed) -> BedView {
  BedView {
    bed,
    about: bed.about,
    size: bed.size,
    miles_out: bed.miles_out,
    westerly_drift_percent: destinations(:westerly, bed),
    easterly_drift_percent: destinations(:easterly, bed),
  }
}

fn destinations(wind: Wind, source: Bed) -> Map<Text, Int> {
  var reached = Map<Text, Int>()
  for at, percent in bay.drift(wind, source) {
    if percent > 0 { reached[Bed.all[at].name] = percent }
  }

  reached
}
