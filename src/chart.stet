// Draws which device supplied what. Each measurement has a thick bar in the colors of its
// suppliers, and under it a thin lane for each source, which shows what that one had to offer.
import markup
import ./format
import ./laps { Lap }
import ./series { Label }
import ./span { Span }
import ./supply { Source, Supply }
import ./workout { Workout }

const width = 1100
const margin = 20
const plot_left = 250
const plot_width = width - plot_left - 2 * margin
const row_height = 20
const lane_height = 15
const longest_label = 34
const narrowest_box = 1.5  // so that a fault of one second still shows
const gap_color = "#dcdcdc"
const cut_color = "#fbf0a8"

// These suit color-blind readers. After the last, they repeat.
const device_colors: [Str; 6] = ["#0072b2", "#e69f00", "#009e73", "#cc79a7", "#56b4e9", "#8c6d31"]

table fault_color(label: Label) -> Str {
  :dropout => "#ffffff"
  :frozen  => "#5b2a86"
  :restart => "#d7191c"
  :jump    => "#111111"
}

// Rows are drawn from the top, and `y` is where the next one goes.
type Canvas { whole: Span, y: Int = 50, shapes: List<Html> = [] }

pub fn draw(spliced: Workout, all_laps: [Lap]) -> Text {
  var canvas = Canvas { whole: workout.uncut_span(spliced.recordings) }
  canvas.legend(spliced)
  canvas.time_axis()
  top = canvas.y
  canvas.laps(spliced, all_laps)
  for supplied in spliced.supplies {
    if not supplied.sources.is_empty() { canvas.measurement(spliced, supplied) }
  }

  canvas.gaps_and_cuts(spliced, top)
  height = canvas.y + margin
  image: Html = """
    <svg xmlns="http://www.w3.org/2000/svg" width="{width}" height="{height}" viewBox="0 0 {width} {height}" font-family="sans-serif" font-size="12" fill="#222">
    <rect width="{width}" height="{height}" fill="white"/>
    <text x="{margin}" y="32" font-size="17" font-weight="bold">{spliced.headline()}</text>
    {canvas.shapes}</svg>
    """

  image.xml() + "\n"
}

fn Canvas.legend(edit self, spliced: Workout) {
  for index, each in spliced.recordings {
    @key(margin, color_of(index), "{each.name} ({each.device.title})")
    @y += row_height
  }

  for i, label in Label.all { @key(margin + 170 * i, fault_color(label), label.title) }
  @key(margin + 170 * Label.all.size, gap_color, "nobody recorded")
  if not spliced.cuts.is_empty() { @key(margin + 170 * (Label.all.size + 1), cut_color, "cut") }

  @y += 2 * row_height
}

fn Canvas.key(edit self, x: Int, color: Str, label: Str) {
  @shapes.push("""
    <rect x="{x}" y="{@y}" width="22" height="12" fill="{color}" stroke="#777" stroke-width="0.5"/><text x="{x + 28}" y="{@y + 10}">{label}</text>

    """)
}

fn Canvas.time_axis(edit self) {
  step = tick_seconds(@whole.seconds())
  for at in @whole.from.ceil_div(step) * step..=@whole.to by step {
    label = if step < 86_400 { format.clock(at) } else { format.date(at) }
    x = @x(at).to_fixed(1)
    @shapes.push("""
      <text x="{x}" y="{@y}" text-anchor="middle" fill="#555">{label}</text><path d="M{x} {@y + 4}v5" stroke="#555"/>

      """)
  }

  @y += 12
}

// A round interval that gives about ten ticks at most.
fn tick_seconds(seconds: Int) -> Int {
  round = [1, 5, 15, 30, 60, 120, 300, 600, 900, 1800, 3600, 7200, 10_800, 21_600, 43_200]
  round.first_where(step => seconds <= 10 * step) else seconds.ceil_div(10 * 86_400) * 86_400
}

fn Canvas.laps(edit self, spliced: Workout, all_laps: [Lap]) {
  @heading("laps")
  for i, lap in all_laps {
    during = Span {
      from: spliced.timeline.marks[lap.first].at,
      to: spliced.timeline.marks[lap.last].at,
    }

    tip = "lap {i + 1}, {format.kilometers(lap.millimeters)} in {format.duration(lap.seconds)}"
    @box(during, row_height, if i % 2 == 0 { "#b7c6d6" } else { "#dbe4ee" }, tip)
    if @x(during.to) - @x(during.from) >= 20.0 {
      x = (@x(during.from) + 4.0).to_fixed(1)
      @shapes.push("<text x='{x}' y='{@y + 14}'>{i + 1}</text>\n")
    }
  }

  @y += row_height
}

fn Canvas.measurement(edit self, spliced: Workout, supplied: Supply) {
  @y += row_height
  @heading(supplied.measure.title)

  // The narrowest go last, so that a neighbor can't cover them.
  for stretch in supplied.stretches.sorted_by(stretch => -stretch.span.seconds()) {
    source = supplied.sources[stretch.source]
    tip = "{supplied.measure.title} from {spliced.source_name(source)}"
    @box(stretch.span, row_height, color_of(source.recording), tip, is_pale: source.is_derived)
  }

  @y += row_height + 5
  for source in supplied.sources { @lane(source, spliced.source_name(source)) }
}

fn Canvas.lane(edit self, source: Source, name: Str) {
  label = if name.size > longest_label { "…{name.last_bytes(longest_label - 1)}" } else { "{name}" }
  @shapes.push("<text x='{margin + 10}' y='{@y + 8}' font-size='11' fill='#555'>{label}</text>\n")
  for sound in source.series.sound() {
    @box(sound, 7, color_of(source.recording), "sound", is_pale: source.is_derived)
  }

  for fault in source.series.reported() {
    @box(fault.span, 7, fault_color(fault.label), fault.label.title, is_outlined: true)
  }

  @y += lane_height
}

// These go behind everything else, from `top` down.
fn Canvas.gaps_and_cuts(edit self, spliced: Workout, top: Int) {
  var behind = Canvas { whole: @whole, y: top }
  for gap in spliced.gaps_in(@whole) { behind.box(gap, @y - top, gap_color, "nobody recorded") }
  for cut in spliced.cuts { behind.box(cut, @y - top, cut_color, "cut") }
  @shapes = behind.shapes + @shapes
}

fn Canvas.heading(edit self, title: Str) {
  @shapes.push(
    "<text x='{margin}' y='{@y + 14}' font-size='13' font-weight='bold'>{title}</text>\n"
  )
}

fn Canvas.box(
  edit self,
  during: Span,
  height: Int,
  color: Str,
  tip: Str,
  is_pale: Bool = false,
  is_outlined: Bool = false,
) {
  x = @x(during.from).to_fixed(1)
  length = max(@x(during.to) - @x(during.from), narrowest_box).to_fixed(1)
  opacity = if is_pale { "0.55" } else { "1" }
  outline = if is_outlined { "#777" } else { "none" }
  @shapes.push("""
    <rect x="{x}" y="{@y}" width="{length}" height="{height}" fill="{color}" fill-opacity="{opacity}" stroke="{outline}" stroke-width="0.5"><title>{format.times(during)} {tip}</title></rect>

    """)
}

fn Canvas.x(self, at: Int) -> F64 {
  F64(plot_left) + F64(plot_width) * F64(at - @whole.from) / F64(@whole.seconds())
}

fn color_of(recording: Int) -> Str { device_colors[recording % device_colors.size] }
