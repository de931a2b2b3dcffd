// Light draws a hatchling, and tall, dark shapes turn it away.
part of panorama

spec fn differ_only_at(before: [Sector], after: [Sector], k: Int) -> Bool {
  before.size == sector_count
    and after.size == sector_count
    and 0 <= k < sector_count
    and every other in 0..sector_count { other == k or after[other] == before[other] }
}

proof fn one_sector_counts_by_weight(before: [Sector], after: [Sector], k: Int, ahead: Int) {
  require differ_only_at(before, after, k), 0 <= ahead < sector_count
  claim attraction(after, ahead) - attraction(before, ahead)
    == weight(ahead, k) * (net_light(after, k) - net_light(before, k))

  unfold attraction(before, ahead)
  unfold attraction(after, ahead)
}

// More light in one sector can only turn the heading toward it, and more darkness only away.
pub proof fn light_draws_and_darkness_repels(
  before: [Sector],
  after: [Sector],
  k: Int,
  was: Int,
  now: Int,
) {
  require differ_only_at(before, after, k), is_choice(before, was), is_choice(after, now)

  spec (old_one, new_one) = (before[k], after[k])
  claim if new_one.sky >= old_one.sky
      and new_one.glare >= old_one.glare
      and new_one.darkness <= old_one.darkness {
    now == was or apart(now, k) < apart(was, k)
  }

  claim if new_one.sky <= old_one.sky
      and new_one.glare <= old_one.glare
      and new_one.darkness >= old_one.darkness {
    now == was or apart(now, k) > apart(was, k)
  }

  one_sector_counts_by_weight(before, after, k, was)
  one_sector_counts_by_weight(before, after, k, now)
}

// Where the horizon is otherwise even, it heads straight for the one bright sector, or turns until
// the one dark sector is out of its field of view.
pub proof fn a_lone_light_or_shape_decides(sectors: [Sector], k: Int, rest: Sector, choice: Int) {
  require 0 <= k < sector_count, is_choice(sectors, choice)
  require every other in 0..sector_count { other == k or sectors[other] == rest }
  claim if sectors[k].glare > rest.glare
      and sectors[k].sky == rest.sky
      and sectors[k].darkness == rest.darkness {
    choice == k
  }

  claim if sectors[k].darkness > rest.darkness
      and sectors[k].sky <= rest.sky
      and sectors[k].glare == rest.glare {
    apart(choice, k) > field_of_view
  }

  even = sectors.with_item_at(k, rest)
  opposite = (k + sector_count / 2) % sector_count
  prove every ahead in 0..sector_count { attraction(even, ahead) == 16 * net_light(even, k) }
  one_sector_counts_by_weight(even, sectors, k, choice)
  one_sector_counts_by_weight(even, sectors, k, k)
  one_sector_counts_by_weight(even, sectors, k, opposite)
}

// On any beach and among any other lamps, one more lamp can only turn the heading toward itself.
pub proof fn a_lamp_never_repels(
  at: Spot,
  terrain: Terrain,
  moon: Moon,
  with_it: [Lamp],
  without_it: [Lamp],
  added: Size,
) {
  require added < with_it.size, without_it == with_it[..added] + with_it[added + 1..]

  spec k = sector_of(at.bearing_to(with_it[added].at))
  spec before = seen_from(at, terrain, without_it, moon)
  spec after = seen_from(at, terrain, with_it, moon)
  spec (was, now) = (before.heading / sector_degrees, after.heading / sector_degrees)
  claim now == was or apart(now, k) < apart(was, k)

  prove differ_only_at(before.sectors, after.sectors, k)
  prove after.sectors[k].glare >= before.sectors[k].glare
  light_draws_and_darkness_repels(before.sectors, after.sectors, k, was, now)
}

// If lamps change the heading, one of them lies in the new field of view.
proof fn lamps_that_turn_it_pull_on_it(
  unlit: [Sector],
  lit: [Sector],
  in_view: [Lamp],
  at: Spot,
  natural: Int,
  ahead: Int,
) {
  require is_choice(unlit, natural), is_choice(lit, ahead)
  require every k, sector in lit {
    sector.darkness == unlit[k].darkness
      and sector.sky == unlit[k].sky
      and sector.glare == unlit[k].glare + in_view.sum(lamp => glare_in(k, lamp, at))
  }

  claim ahead == natural or any lamp in in_view { share(lamp, at, ahead) > 0 }

  prove attraction(lit, natural) >= attraction(unlit, natural) by {
    unfold attraction(unlit, natural)
  }

  if every lamp in in_view { share(lamp, at, ahead) <= 0 } {
    prove every k in 0..sector_count {
      if weight(ahead, k) > 0 { lit[k] == unlit[k] }
    } by {
      sum_bounds(in_view, lamp => glare_in(k, lamp, at), 0, 0)
    }

    prove attraction(lit, ahead) == attraction(unlit, ahead) by {
      unfold attraction(lit, ahead)
      unfold attraction(unlit, ahead)
    }
  }
}

// A lure is always a lamp that isn't hidden, and the one that adds most to the chosen heading.
// There's one just when the heading is more than 30 degrees from what it would be with no lamps.
pub proof fn the_lure_is_the_lamp_that_misleads(
  at: Spot,
  terrain: Terrain,
  lamps: [Lamp],
  moon: Moon,
) {
  spec seen = seen_from(at, terrain, lamps, moon)
  spec natural = seen_from(at, terrain, [], moon)
  claim (seen.lure is not none) == (turn_between(natural.heading, seen.heading).abs() > 30)
  claim if seen.lure is some(source) {
    any lamp in lamps {
      lamp.source == source
        and not sight.is_hidden(lamp, at, terrain)
        and pulls_hardest(lamp, sight.in_view(lamps, at, terrain), at, seen.heading)
    }
  }

  prove natural.sectors
    == range_list(0, sector_count).map(k => unlit_sector(at, k * sector_degrees, terrain, moon))
}
