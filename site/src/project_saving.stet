// How a project is put into its saved form, and taken out of it. No other code knows of both.
part of project

pub fn Project.saved(self) -> SavedProject {
  claim every choice: Choice { saved_entry(result, choice) == @sites.get(choice) }
  claim saved_choice(result) == @shown and result.place == @last_place

  var saved = SavedProject { place: @last_place }
  if @shown is :opened(name) { saved.shown = name }
  for choice, it in @sites {
    invariant every place: Place {
      if _rest.has(:made_up(place)) {
        not saved.jobs.has(place)
      } else {
        saved_entry(saved, :made_up(place)) == @sites.get(:made_up(place))
      }
    }

    invariant every name: Text {
      _rest.has(:opened(name)) or saved_entry(saved, :opened(name)) == @sites.get(:opened(name))
    }

    job = SavedJob { line: it.job.line, refusals: it.job.refusals, limits: it.job.limits }

    match it.source {
      :made_up(place) if it.job == (Job { line: place.example_line() }) => {}
      :made_up(place) => saved.jobs[place] = job
      :map(map) => saved.opened[choice.name()] = SavedSite { map, job }
    }
  }

  saved
}

pub fn Project.restored(saved: SavedProject) -> Project {
  claim every choice: Choice { result.sites.get(choice) == saved_entry(saved, choice) }
  claim result.shown == saved_choice(saved) and result.last_place == saved.place

  made_up = Place.all.map(place => Choice.made_up(place))
  choices = made_up + saved.opened.keys().map(name => Choice.opened(name))
  var sites = Map<Choice, Entry>()
  for done, choice in choices {
    invariant every other: Choice {
      sites.get(other) == if choices[..done].has(other) { saved_entry(saved, other) } else { none }
    }

    sites[choice] = saved_entry(saved, choice) else panic("it's one of the saved sites")
  }

  prove every place: Place { choices.has(:made_up(place)) }
  prove every name, _ in saved.opened { choices.has(:opened(name)) }
  Project { sites, shown: saved_choice(saved), last_place: saved.place }
}

fn saved_choice(saved: SavedProject) -> Choice {
  if saved.shown is some(name) and saved.opened.has(name) { return :opened(name) }
  :made_up(saved.place)
}

// This is none if there's no such site.
fn saved_entry(saved: SavedProject, choice: Choice) -> Entry? {
  (source, job) = match choice {
    :made_up(place) =>
      (Source.made_up(place), saved.jobs.get(place) else SavedJob { line: place.example_line() })
    :opened(name) => {
      it = try saved.opened.get(name)
      (Source.map(it.map), it.job)
    }
  }

  limits = job.limits else saved.shared_limits
  Entry { source, job: Job { line: job.line, refusals: job.refusals, limits } }
}

// Every change is saved and then shown from there, so the claims about changes rely on this.
pub proof fn saving_loses_nothing(project: Project) {
  spec again = Project.restored(project.saved())
  claim every choice: Choice { again.sites.get(choice) == project.sites.get(choice) }
  claim again.shown == project.shown and again.last_place == project.last_place
}
