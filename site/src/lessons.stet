// What to try next. The advice is the first lesson that the visitor hasn't done.

pub type Lesson = rush | watch | wire | wired_rush | road | roam

pub table advice_for(lesson: Lesson) -> Str {
  :rush       => "Click the Corner Shop, or any other, to start a rush."
  :watch      => "Follow the pink slips. Point at a site to see why its order makes sense."
  :wire       => "Nobody erred, but only the shop saw its sales. Drag a wire from a shop to its factory."
  :wired_rush => "Now start a rush at a shop that has a wire, and compare the peaks."
  :road       => "Delay feeds the whip too. Click a road to shorten it, and again for a highway."
  :roam       => "A shorter road calms the chain as its buyer learns to trust it. Give it 40 days, then rush both firms and compare."
}

var done = Set<Lesson>()
pub live current = Lesson.all.first_where(lesson => not @done.has(lesson)) else Lesson.roam

pub fn finish(lesson: Lesson) { _ = @done.add(lesson) }
pub fn start_over() { @done = Set() }
