// A close-up of the target's corner, where a gap may be too small to see on the chart.
import ../chart/bars { gaps, outline, ranked_bars }
import ../chart/corner { corner_of }
import ../state/plan
import ../state/rider
import ./day_bars { DayBars }

pub const close_up_width = 330.0
pub const close_up_height = 128.0

// With more gaps than this, they're large enough to see as they are.
pub live is_useful = 1 <= plan.stairs.days_needed(plan.target) <= 20 and plan.target > 15

pub view CloseUp(...svg) {
  live corner = corner_of(plan.stairs, plan.target, close_up_width, close_up_height)
  live frame = @corner.frame
  live bars = @corner.only(ranked_bars(plan.stairs, @frame))
  live left = @frame.x(F64(@corner.first))
  live goal = @frame.square(F64(plan.target))

  <svg viewBox="{@left} 0 {close_up_width} {close_up_height}" aria-hidden="true" ...>
    <rect class="paper" x={@left} width={close_up_width} height={close_up_height}/>
    <DayBars bars={@bars} imagined={plan.imagined_rides} long={plan.target}/>
    <path class="gaps" d={outline(gaps(plan.stairs, plan.target, @frame))}/>
    <path class="goal" d="M0 {@goal.y}H{@goal.width}V{close_up_height}"/>
    <text class="title" x={@left + close_up_width - 8.0} y="17">
      "Up close: the corner at {plan.target}"
    </text>
    if @frame.x(1.0) >= 30.0 {
      for bar in @bars key bar.day.date {
        <text
          class="figure"
          class.long={bar.day.reaches(plan.target, rider.unit)}
          x={bar.box.x + bar.box.width / 2.0}
          y={close_up_height - 7.0}
        >
          {rider.unit.figure(bar.day.distance)}
        </text>
      }
    }
    <rect class="edge" x={@left} width={close_up_width} height={close_up_height}/>
  </svg>
}
