// The numbered cap diagram. It's styled by attributes alone, so that it looks the same as a file.
import ../drawing/camera { Camera }
import ../drawing/labels { Placed }
import ../drawing/mannequin
import ../drawing/shapes
import ../rules/channels { Pair }
import ../rules/holders { Holder }
import ../rules/layout { Kind }
import ../rules/report
import ../rules/scalp
import ../state/findings

const flat = Camera { projection: :map }

const ink: Literal = "#1b2238"
const faint_ink: Literal = "#66708c"

fn color_of(kind: Kind) -> Literal {
  if kind == :source { "#d42a42" } else { "#1a66d1" }
}

// The key beside the cap runs down in columns of this many lines.
const lines_per_column = 32
const column_width = 170

// The numbers that didn't fit run down in as many columns as there's room for, under all the rest.
const list_column_width = 100
const list_line_height = 16

// A study's channel is dashed if it's usable on only some of its caps. So is the circle around its
// number, which hides nearly all of a short one.
const dashes: Literal = "3.5 2.5"

pub view Diagram() {
  live keyed = report.key_lines(findings.plan)
  live width = 800 + max(1, @keyed.size.ceil_div(lines_per_column)) * column_width
  live numbers = labels.place(flat, findings.numbered, findings.layout.sensors)
  live has_dashes = findings.on_every_cap.size < findings.numbered.size
  live region_lines = findings.plan.regions.size.ceil_div(2)
  live list_top = 824 + (@region_lines + Int(@has_dashes)) * 22
  live list_lines = @numbers.listed.size.ceil_div((@width - 64) / list_column_width)
  live height = @list_top + if @list_lines == 0 { 0 } else { 44 + @list_lines * list_line_height }

  <svg
    id="diagram"
    viewBox="0 0 {@width} {@height}"
    role="img"
    aria-label="Numbered diagram of the cap, seen from above"
    font-family="Helvetica, Arial, sans-serif"
    fill={ink}
  >
    <rect width={@width} height={@height} fill="white"/>
    <Heading/>
    <g transform="translate(400 430)" text-anchor="middle">
      <Cap/>
      <Channels numbers={@numbers.on_cap}/>
      <Sensors/>
    </g>
    for i, line in @keyed key i {
      <text
        class="key"
        x={800 + i / lines_per_column * column_width}
        y={124 + i % lines_per_column * 21}
        font-size="13"
      >
        <tspan font-weight="700" fill={color_of(line.kind)}>{line.label}</tspan>
        " {line.holder}"
        if line.group is some(group) { " · group {group}" }
      </text>
    }
    <RegionKey/>
    if @has_dashes { <DashKey y={820 + @region_lines * 22}/> }
    if @list_lines > 0 {
      <NumberList numbers={@numbers.listed} top={@list_top} lines={@list_lines}/>
    }
  </svg>
}

view Heading() {
  live caps = if findings.study is none { "cap" } else { "caps" }
  live channel_count = findings.numbered.size.with_noun("channel", "channels")
  live group_count = findings.groups.size.with_noun("flashing group", "flashing groups")

  <text x="32" y="44" font-size="22" font-weight="700">{findings.plan.title()}</text>
  <text class="subtitle" x="32" y="68" font-size="14" fill={faint_ink}>
    "{findings.plan.size_text()} cm {@caps} · {@channel_count} of {findings.limits.shortest} to {findings.limits.longest} mm"
    if findings.every_cap_notice is some(notice) { ", {notice}" }
    " · {@group_count} at a reach of {findings.limits.reach} mm"
  </text>
  if findings.safe_notice is some(notice) {
    <text class="safe-sizes" x="32" y="90" font-size="14" font-weight="700">{notice}</text>
  }
}

view RegionKey() {
  for i, region in findings.plan.regions key i {
    <g transform="translate({32 + i % 2 * 420} {820 + i / 2 * 22})">
      <rect y="-11" width="20" height="12" rx="6" fill={region.color()}/>
      <text class="region-key" x="28" font-size="13">
        match findings.region_coverages[i].percent() {
          some(percent) => "{region.title()}, {percent}% covered"
          none => "{region.title()}, too small to measure"
        }
      </text>
    </g>
  }
}

view DashKey(y: Int) {
  <g class="dash-key" transform="translate(32 {y})">
    <path d="M0 -5H21.5" stroke={ink} stroke-width="1.75" stroke-dasharray={dashes}/>
    <text x="28" font-size="13">
      "A channel whose line and circle are dashed is usable on only some of the study's caps."
    </text>
  </g>
}

view NumberList(numbers: [Int], top: Int, lines: Int) {
  <g transform="translate(32 {top})" font-size="12">
    <text y="16" font-size="14" font-weight="700">"Numbers that didn't fit"</text>
    for i, number in numbers key i {
      <text
        class="listed-number"
        x={i / lines * list_column_width}
        y={38 + i % lines * list_line_height}
      >
        <tspan font-weight="700">{number}</tspan>
        " {findings.numbered[number - 1].label(findings.layout)}"
      </text>
    }
  </g>
}

view Cap() {
  <path d={mannequin.map_features(flat)} fill="white" stroke={faint_ink} stroke-width="1.5"/>
  <path d={shapes.area(flat, scalp.hem())} fill="#f7f8fc" stroke={faint_ink} stroke-width="2"/>
  <text x="-344" font-size="15" font-weight="700" fill={faint_ink}>"L"</text>
  <text x="344" font-size="15" font-weight="700" fill={faint_ink}>"R"</text>
  for i, region in findings.plan.regions key i {
    <path d={shapes.area(flat, region.outline.path())} fill={region.color()} fill-opacity="0.25"/>
  }
  for holder in holders.all if findings.layout.is_free(holder) { <EmptyHolder holder={holder}/> }
}

view EmptyHolder(holder: Holder) {
  live is_minor = holders.is_half_step(holder)

  <g transform="translate({flat.see_holder(holder).at.written()})">
    <circle r={if @is_minor { 2.5 } else { 4.0 }} fill="white" stroke="#a3abc2"/>
    if not @is_minor {
      <text y="15" font-size="10" fill={faint_ink}>{holders.name(holder)}</text>
    }
  </g>
}

fn dashes_of(channel: Pair) -> Literal? {
  if findings.on_every_cap.has(channel) { none } else { dashes }
}

view Channels(numbers: [Placed]) {
  for channel in findings.numbered key channel {
    <path
      class="channel-line"
      d={shapes.link(flat, channel)}
      fill="none"
      stroke={ink}
      stroke-width="1.75"
      stroke-dasharray={dashes_of(channel)}
    />
  }
  for placed in numbers key placed.number {
    <g class="channel-number" transform="translate({placed.at.written()})">
      <circle
        r={labels.number_radius}
        fill="white"
        stroke={ink}
        stroke-dasharray={dashes_of(findings.numbered[placed.number - 1])}
      />
      <text y="3.5" font-size={if placed.number < 100 { 10 } else { 8 }} font-weight="700">
        {placed.number}
      </text>
    </g>
  }
}

view Sensors() {
  for sensor in findings.layout.sensors key sensor.holder {
    <g class="numbered-sensor" transform="translate({flat.see_holder(sensor.holder).at.written()})">
      <rect
        x={-labels.sensor_radius}
        y={-labels.sensor_radius}
        width={2.0 * labels.sensor_radius}
        height={2.0 * labels.sensor_radius}
        rx={labels.corner_radius(sensor.kind)}
        fill={color_of(sensor.kind)}
      />
      <text y="4" font-size="11" font-weight="700" fill="white">
        {findings.layout.label_at(sensor.holder)}
      </text>
    </g>
  }
}
