// A bar for each step. Losses go one way from a zero line, and extra events the other.
import ../../share/remainder { Remainder }
import ../../share/wording { gap_text }
import ../../src/chart { Bar, Chart }
import ./parts { percent }

pub view UnexplainedChart(chart: Chart) {
  live remainders = chart.bars.map(bar => bar.unexplained) + [chart.unplaced]

  // How far the longest bar reaches on each side. All the bars share this scale.
  live reach = Remainder {
    lost: @remainders.map(it => it.lost).max() else 0,
    extra: @remainders.map(it => it.extra).max() else 0,
  }

  <figure class="chart">
    <ol aria-label="Unexplained at each step">
      for bar in chart.bars {
        <li>
          <span class="step">{bar.title}</span>
          <Track
            unexplained={bar.unexplained}
            within={bar.within}
            in_review={bar.in_review}
            reach={@reach}
          />
          <Reading bar={bar}/>
        </li>
      }
      if chart.unplaced != Remainder {} {
        <li class="unplaced">
          <span class="step">"Across missing counts"</span>
          <Track
            unexplained={chart.unplaced}
            within={Remainder {}}
            in_review={Remainder {}}
            reach={@reach}
          />
          <span class="reading"><span class="amount">{remainder_text(chart.unplaced)}</span></span>
        </li>
      }
    </ol>
    <figcaption>
      <span><i class="swatch lost"></i>"Lost"</span>
      <span><i class="swatch extra"></i>"Extra"</span>
      <span><i class="swatch within"></i>"Within tolerance"</span>
      <span><i class="swatch in-review"></i>"In review"</span>
    </figcaption>
  </figure>
}

view Track(unexplained: Remainder, within: Remainder, in_review: Remainder, reach: Remainder) {
  live width = reach.total()
  live zero = percent(reach.extra, @width)

  <span class="track" aria-hidden="true">
    <span class="axis" style.inset-inline-start="{@zero}%"></span>
    if unexplained.extra > 0 {
      <span
        class="bar extra"
        style.inset-inline-end="{100.0 - @zero}%"
        style.width="{percent(unexplained.extra, @width)}%"
      >
        <Parts whole={unexplained.extra} within={within.extra} in_review={in_review.extra}/>
      </span>
    }
    if unexplained.lost > 0 {
      <span
        class="bar lost"
        style.inset-inline-start="{@zero}%"
        style.width="{percent(unexplained.lost, @width)}%"
      >
        <Parts whole={unexplained.lost} within={within.lost} in_review={in_review.lost}/>
      </span>
    }
  </span>
}

// From the zero line outward.
view Parts(whole: Int, within: Int, in_review: Int) {
  if within > 0 {
    if within + in_review < whole { <span class="over"></span> }
    <span class="within" style.width="{percent(within, whole)}%"></span>
  }
  <span class="in-review" style.width="{percent(in_review, whole)}%"></span>
}

view Reading(bar: Bar) {
  <span class="reading">
    if bar.known_days == 0 {
      <span class="amount warning">"unknown"</span>
    } else {
      <span class="amount" class.muted={bar.unexplained == Remainder {}}>
        {remainder_text(bar.unexplained)}
      </span>
      if bar.within != Remainder {} {
        <small class="muted">"{bar.within.total().with_commas()} within"</small>
      }
      if bar.unknown_days > 0 {
        <small class="warning">"unknown on {bar.unknown_days.with_noun("day", "days")}"</small>
      }
    }
  </span>
}

fn remainder_text(remainder: Remainder) -> Text {
  Remainder { lost, extra } = remainder
  if lost > 0 and extra > 0 {
    "{gap_text(lost)}, {gap_text(-extra)}"
  } else {
    gap_text(lost - extra)
  }
}
