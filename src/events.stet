// What can happen in a turn that's news.
import ./den
import ./game { Game }
import ./seeds { Cache }

// She's told of them in this order.
pub type Event = bruised | moss_moved | seed_dug | cheeks_emptied | weather_turned | cache_uncovered

pub fn between(before: Game, after: Game) -> List<Event> {
  Event.all.filter(event => has_happened(event, before, after))
}

fn has_happened(event: Event, before: Game, after: Game) -> Bool {
  match event {
    :bruised => after.body.bruises > before.body.bruises
    :moss_moved => after.moss.is_carried != before.moss.is_carried
    :seed_dug => after.seeds.buried != before.seeds.buried
    :cheeks_emptied => after.vole == den.nest and before.seeds.cheeks > 0
    :weather_turned => after.weather() != before.weather()
    :cache_uncovered => Cache.all.any(
      cache => after.seeds.left_in(cache) > 0
        and before.bear.covers(cache.cell)
        and not after.bear.covers(cache.cell)
    )
  }
}
