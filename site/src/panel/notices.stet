// The list of warnings beside the map, in words.
import ../limits { Limits }
import ../line { Line }
import ../site { service_reach }
import ../survey { Survey }
import ../wording { warning_text }

// `pole` is none if the trouble is a farm that isn't reached.
pub data Notice { text: Text, pole: Size? }

pub fn notices(survey: Survey, line: Line, limits: Limits) -> List<Notice> {
  // The list is as long as its heading says, and no pole's warning is left out, not even the tap's.
  claim result.size == survey.warning_count()
  claim every station in survey.stations {
    every warning in station.warnings {
      result.has(Notice { text: warning_text(warning, station, line, limits), pole: station.index })
    }
  }

  var found = survey.services
    .filter(service => service.pole is none)
    .map(service => Notice { text: unreached(service.farm.name), pole: none })
  for done, station in survey.stations {
    invariant found.size
      == survey.services.count(service => service.pole is none)
        + survey.stations[..done].sum(it => it.warnings.size)

    found.append(station.warnings.map(it => {
      Notice { text: warning_text(it, station, line, limits), pole: station.index }
    }))
  }

  found
}

fn unreached(farm: Str) -> Text {
  "{farm} isn't reached. Put a pole in its ring, within {service_reach} ft of the meter."
}
