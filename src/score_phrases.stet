// How the views word a score, a best and a ribbon.
import extra/tui { Color, Style }
import ./dance { Dance }
import ./ribbon { Ribbon }

pub fn tally(dance: Dance) -> Text {
  mugs = dance.mugs.standing_count().with_noun("mug", "mugs")
  "timing {dance.card.timing_score.with_commas()} × {mugs}"
}

table color_of(ribbon: Ribbon) -> Color {
  :yellow => :numbered(220)
  :red    => :numbered(203)
  :blue   => :numbered(75)
}

pub fn ribbon_phrase(ribbon: Ribbon) -> (Text, Style) {
  ("{ribbon.name} ribbon", Style { color: color_of(ribbon), bold: true })
}

pub fn best_phrase(best: Int) -> (Text, Style) {
  ("Best {best.with_commas()}", Style { bold: true })
}
