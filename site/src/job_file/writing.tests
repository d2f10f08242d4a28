import ../samples { sample, with_leads }
import ../sheet/materials { Materials }
import ../sheet/permission_list { requests }
import ../sheet/spreadsheets { materials_csv, permissions_csv, staking_csv }
import ../sheet/staking_list { stakes }
import ./files { cedar_pole, cedar_road, geojson, with_crs }
import ./job_file { read_job }

fn lists(site: Site, line: Line, limits: Limits) -> List<Text> {
  survey = Survey(line, site, limits)
  [
    staking_csv(stakes(survey, line, site, limits)),
    permissions_csv(requests(survey, line, site)),
    materials_csv(Materials(survey, line, limits).items()),
  ]
}

test "a job that's saved and opened again gives the same three lists" (seed: u64) {
  it = sample(seed)
  line = if each(false, true) { with_leads(it.line, seed) } else { it.line }
  again = read_job(job_text(it.site, line, it.limits))
  expect again.line == line and again.limits == it.limits
  expect again.site.parcels.map(one => one.is_refused) == it.site.parcels.map(one => one.is_refused)
  expect lists(again.site, again.line, it.limits) == lists(it.site, line, it.limits)
}

test "poles, spans and anchors are features, in the file's coordinates" {
  job = read_job(geojson(cedar_road() + [cedar_pole("P1", "Tap", 700.0, 350.0)]))
  features = json.parse(job_text(job.site, job.line, Limits {}))
    .at("features")
    .items()
    .map(it => "{it.at("properties").json()} {it.at("geometry").at("coordinates").json()}")
  expect features[12..] == [
    `{"kind":"anchor","pole":"Tap"} [2150700,640080]`,
    `{"kind":"pole","name":"P1","fed_from":"Tap"} [2150700,640350]`,
    `{"kind":"span","name":"Tap–P1","feet":240} [[2150700,640110],[2150700,640350]]`,
    `{"kind":"anchor","pole":"P1"} [2150700,640380]`,
  ]
}

test "a file's coordinate system is passed on" {
  crs = `"crs":{"type":"name","properties":{"name":"EPSG:2272"}},`
  job = read_job(with_crs(geojson(cedar_road()), "EPSG:2272"))
  expect job_text(job.site, job.line, Limits {}).contains(crs)
  expect read_job(site_text(job.site, job.line.poles[0].at)) == job
}
