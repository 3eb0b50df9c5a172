// Checks that a real vole, on foot, can always coax him off a cache or the door. It's slow.
import ../bear { Bear }
import ../den
import ../game { Game, arranged }
import ../helpers/errand { Errand, Search }
import ../helpers/setups { in_week_of, moss_leaving }
import ../helpers/situations { Situation }
import ../weather { Weather }

// Whether she can do an errand, setting out from the doorstep warm and fed, with nothing to eat.
fn can_do(job: Errand, search: Search, from: Situation, start: Game) -> Bool {
  moss = moss_leaving(from.open)
  expect moss.open_cracks() == from.open
  end = search.run(arranged(start, vole: den.doorstep, bear: Bear.new(from.lying), moss: moss))
    else return false
  is_done = match job {
    :dig(cache) => end.seeds.left_in(cache) == 11
    :go_home => end.vole == den.nest
  }

  is_done and end.outcome() is none and end.body.bruises == 0
}

fn situations_that_need(job: Errand, outside: Weather) -> List<Situation> {
  found = situations.resting_situations(outside).keys().filter(it => it.lying.covers(job.cell()))
  expect found.size > 100
  found
}

test "however he lies, a vole on foot can coax him off any cache and dig, or off the door and go in" {
  set_time_limit(300s)
  outside = each(Weather.all)
  job = each(errand.all())
  search = Search.new(job, outside)
  start = in_week_of(outside)
  expect situations_that_need(job, outside).filter(from => not can_do(job, search, from, start))
    == []
}

test "she can still run each errand if the weather turns while she's on her way" {
  set_time_limit(300s)
  week = each(1..weather.weeks)
  job = each(errand.all())
  start = arranged(Game.new(1), turn: week * weather.turns_per_week - 20)
  search = Search.new(job, start.winter.by_week[week])
  sample = situations_that_need(job, start.weather()).chunks(5).map(five => five[0])
  expect sample.filter(from => not can_do(job, search, from, start)) == []
}
