import ../chart/bars { Bar, caps, outline }
import ../rules/days { Ride }
import ../state/rider

// The bars have to be in order of rank. Those that reach `long` are drawn darker.
pub view DayBars(bars: List<Bar>, imagined: List<Ride>, long: Int) {
  live boxes = bars.map(bar => bar.box)
  live count = bars.count(bar => bar.day.reaches(long, rider.unit))

  <path class="short-days" d={outline(@boxes[@count..])}/>
  <path class="long-days" d={outline(@boxes[..@count])}/>
  <Caps bars={bars} imagined={imagined}/>
}

pub view Caps(bars: List<Bar>, imagined: List<Ride>) {
  <path class="caps" d={outline(caps(bars, imagined))}/>
}
