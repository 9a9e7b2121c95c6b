// A boat's sacks, added up by the beach that they're landed at.
import ../share/totals { Total }
import ./beaches
import ./boat_lines { Line }
import ./cargo

// `beach` is spelled as on the boat's lines, and is empty for the cages that have none.
pub data BeachTotal { beach: Text, sacks: List<Total> }

// A beach that has no sacks is left out.
pub fn by_beach(lines: [Line]) -> List<BeachTotal> {
  claim are_beach_totals(result, lines)
  claim every figure: cargo.Figure {
    result.sum(it => cargo.figure_in(it.sacks, figure))
      == lines.sum(it => cargo.figure_of(it.delivery, figure))
  }

  groups = lines.group_by(it => it.beach.value.spelling)
  in_order = beaches.in_order(groups.keys())
  all = in_order.map(beach => total_at(beach, groups[beach]))
  prove every total in all { is_total_of(total, lines) }
  prove every figure: cargo.Figure {
    all.sum(it => cargo.figure_in(it.sacks, figure))
      == lines.sum(it => cargo.figure_of(it.delivery, figure))
  } by {
    sum_by_groups(
      lines,
      it => it.beach.value.spelling,
      groups,
      it => cargo.figure_of(it.delivery, figure),
    )
    permutation_sum(
      in_order,
      groups.keys(),
      beach => groups[beach].sum(it => cargo.figure_of(it.delivery, figure)),
    )
  }

  all.filter(it => not it.sacks.is_empty())
}

fn total_at(beach: Str, lines: [Line]) -> BeachTotal {
  claim result.beach == beach
  claim every figure: cargo.Figure {
    cargo.figure_in(result.sacks, figure) == lines.sum(it => cargo.figure_of(it.delivery, figure))
  }

  deliveries = lines.map(it => it.delivery)
  sacks = totals.by_pellet(deliveries)
  prove every figure: cargo.Figure {
    cargo.figure_in(sacks, figure) == deliveries.sum(it => cargo.figure_of(it, figure))
  } by {
    cargo.totals_have_the_figure(deliveries, figure)
  }

  BeachTotal { beach, sacks }
}

// ## What the claims mean

// Each beach is there once, with the sacks of the lines that show it.
pub spec fn are_beach_totals(all: [BeachTotal], lines: [Line]) -> Bool {
  all.all_distinct(it => it.beach)
    and every total in all { not total.sacks.is_empty() and is_total_of(total, lines) }
}

spec fn is_total_of(total: BeachTotal, lines: [Line]) -> Bool {
  landed = lines.filter(it => it.beach.value.spelling == total.beach)
  every figure: cargo.Figure {
    cargo.figure_in(total.sacks, figure) == landed.sum(it => cargo.figure_of(it.delivery, figure))
  }
}
