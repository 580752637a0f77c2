// What the whole job promises about repairs, in terms of the drawing and the fixes that are
// reported.
import ./drawing { Drawing }
import ./exact { Gap, Point }
import ./geometry { Join, Pair, Place }
import ./nearness { is_near }
import ./partners { are_only_partners, has_several_partners }
import ./preflight { Fix }
import ./repair

// `drawn` is the drawing before any repair, and `moved` has the place where each of its points
// went.
pub data Repairs { drawn: Drawing, moved: List<Point> }

pub spec fn Repairs.stay_within(self, gap: Gap) -> Bool {
  @moved.size == @drawn.points.size and every index, point in @drawn.points {
    @moved[index] == point or is_near(point, @moved[index], gap)
  }
}

pub spec fn Repairs.leave_choices(self, gap: Gap) -> Bool {
  every index, point in @drawn.points {
    if has_several_partners(@drawn, index, gap) { @moved.get(index) == point }
  }
}

// The fix says that these two ends were joined, and they had no partner but each other, and both
// arrived at its meeting place.
pub spec fn Repairs.bear_out(self, fix: Fix, pair: Pair, gap: Gap) -> Bool {
  fix is :joined(first, second, meeting)
    and @drawn.points.get(pair.first) == first
    and @drawn.points.get(pair.second) == second
    and are_only_partners(@drawn, pair.first, pair.second, gap)
    and @moved.get(pair.first) == meeting
    and @moved.get(pair.second) == meeting
}

pub spec fn Repairs.make_every_join(self, fixes: [Fix], gap: Gap) -> Bool {
  every fix in fixes {
    fix is not :joined(..) or any pair: Pair { @bear_out(fix, pair, gap) }
  }
}

// A point only moves as an end of a join that's reported, or because it's beyond that join's
// corner.
pub spec fn Repairs.are_all_reported(self, fixes: [Fix]) -> Bool {
  every index, point in @drawn.points {
    @moved.get(index) == point or any fix in fixes {
      fix is :joined(first, second, meeting)
        and (first == point
          or second == point
          or repair.is_beyond(@drawn, index, first, second, meeting))
        and @moved.get(index) == meeting
    }
  }
}

pub spec fn reports(fix: Fix, drawn: Drawing, join: Join) -> Bool {
  fix is :joined(first, second, meeting)
    and drawn.points.get(join.pair.first) == first
    and drawn.points.get(join.pair.second) == second
    and join.place.at == meeting
}

// Each two ends that have only each other are among the pairs that Go was asked about. A join is
// planned for them, unless none of the places that it proposed is within the gap of both.
pub spec fn plans_every_join(
  drawn: Drawing,
  pairs: [Pair],
  places: [List<Place>],
  planned: [Join],
  gap: Gap,
) -> Bool {
  (every pair: Pair {
    if pair.first < pair.second and are_only_partners(drawn, pair.first, pair.second, gap) {
      pairs.has(pair)
    }
  }) and repair.plans_all_it_can(drawn, pairs, places, planned, gap)
}

// The joins that are reported are just the planned ones that Go didn't find unsafe.
pub spec fn reports_safe_joins(
  drawn: Drawing,
  fixes: [Fix],
  planned: [Join],
  is_unsafe: [Bool],
) -> Bool {
  (every fix in fixes {
    fix is not :joined(..)
      or any index, join in planned { reports(fix, drawn, join) and is_unsafe.get(index) == false }
  })
    and every index, join in planned {
      (any fix in fixes { reports(fix, drawn, join) }) or is_unsafe.get(index) == true
    }
}
