// What moving a pole has done to it, to the other poles and to the permission list.
import ../site { Site }
import ../station { Station }
import ../survey { Survey }
import ../wording

// `bracing` says how the pole's guys have changed. It's empty if they haven't.
pub data PoleEffect { key pole: Size, before: Int, after: Int, bracing: Text }

// `added` and `dropped` name the parcels that have joined and left the permission list.
pub data Effects { poles: List<PoleEffect>, added: List<Text>, dropped: List<Text> }

pub fn Effects.new(before: Survey, after: Survey, site: Site) -> Effects {
  require before.stations.size == after.stations.size

  var effects = Effects { poles: [], added: [], dropped: [] }
  for pole, now in after.stations {
    was = before.stations[pole]
    effect = PoleEffect {
      pole,
      before: was.pull.pounds(),
      after: now.pull.pounds(),
      bracing: bracing_change(was, now, site),
    }

    if effect.before != effect.after or effect.bracing != "" { effects.poles.push(effect) }
  }

  for index, parcel in site.parcels {
    name = "{parcel.owner} {parcel.number}"
    if after.needs(index) and not before.needs(index) { effects.added.push(name) }
    if before.needs(index) and not after.needs(index) { effects.dropped.push(name) }
  }

  effects
}

fn bracing_change(was: Station, now: Station, site: Site) -> Text {
  description = bracing_text(now, site)
  if description != bracing_text(was, site) { return description }

  // Anchors are expected to follow their pole and its pull. These have made way for another's span,
  // or have come back now that it's gone.
  guys = now.bracing.guys()
  if was.at != now.at or was.pull != now.pull or was.bracing.guys() == guys { return "" }
  "guyed {guys.map(guy => wording.guy_place(guy, site)).join(" and ")}"
}

fn bracing_text(station: Station, site: Site) -> Text {
  match station.bracing {
    :unneeded => "needs no guy"
    :impossible(_) => "can't be guyed"
    :guyed(guys, _) => {
      owners = Set.of(guys.map(guy => wording.owners_at(site, guy.anchor)))
      var names = List<Text>()
      for owner in owners { names.push(owner) }
      "{if guys.size == 1 { "guyed" } else { "two guys" }} on {names.join(" and ")} land"
    }
  }
}
