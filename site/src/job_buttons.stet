// Opening a job from a file, and saving it to one.
import browser
import icons { Icon }
import unicode
import uploads
import widgets/toasts
import ./job_file/job_file { read_job }
import ./job_file/writing { job_text }
import ./planner

// A whole county's export could use up the page's memory before its features had been counted. A
// site at the limits takes well under 1 MB.
const most_megabytes = 50

pub view JobButtons() {
  <div class="job-buttons screen-only">
    <uploads.FileButton
      accept=".geojson,.json"
      multiple={false}
      on.files={for file in value { open_job(file) }}
    >
      <Icon name={icons.folder_open}/>"Open job"
    </uploads.FileButton>
    <button on.click={save_job()}><Icon name={icons.save}/>"Save job"</button>
  </div>
}

action open_job(file: File) {
  queue if running

  name = Files.name(file)
  if Files.size(file) > most_megabytes * 1_000_000 {
    return reject(name, "It's over {most_megabytes} MB. Export just the land round the job.")
  }

  text = await Files.read_text(file) else return reject(name, "It couldn't be read as UTF-8 text.")
  job = read_job(text) catch rejection { return reject(name, rejection.message) }
  planner.open_site(site_name(name), job)
}

fn reject(file_name: Str, reason: Str) {
  toasts.show("{file_name} wasn't opened. {reason}", kind: :error, duration: 0s)
}

// A file's name without its ending, unless that's all there is.
fn site_name(file_name: Str) -> Text {
  stem = unicode.trim(file_name.cut_last('.').0)
  if stem.is_empty() { file_name } else { stem }
}

fn save_job() {
  text = job_text(planner.site, planner.line, planner.limits)
  Files.download(File([text], "{planner.choice.name()}.geojson"))
}
