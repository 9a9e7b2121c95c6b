// A pellet size looks the same on every screen: a dot that grows with it, in a color of its own.
import ../../share/feed_table { Pellet }

pub fn size_text(pellet: Pellet) -> Text {
  if pellet.units % 10 == 0 { "{pellet.units / 10} mm" } else { "{pellet} mm" }
}

pub table color(tenths_of_mm: Int) -> Literal {
  0..=7   => "#e08bb0"
  8..=12  => "#e3b23c"
  13..=17 => "#b5b93a"
  18..=22 => "#5fae5a"
  23..=27 => "#35b3a0"
  28..=34 => "#2f9bc1"
  35..=42 => "#4a68c8"
  43..=52 => "#9459b8"
  53..=69 => "#cf6240"
  else    => "#8a6a4c"
}

pub view Dot(pellet: Pellet) {
  <span class="pellet-dot" aria-hidden="true">
    <span
      style.background-color={color(pellet.units)}
      style.width="{min(6 + pellet.units / 5, 18)}px"
    ></span>
  </span>
}

pub view PelletSize(pellet: Pellet) {
  <span class="pellet"><Dot pellet={pellet}/>{size_text(pellet)}</span>
}
