// What to try next. The advice is the first lesson that the visitor hasn't done.

pub type Lesson = rush | watch | wire | wired_rush | road | books | habit | roam

pub table advice_for(lesson: Lesson) -> Str {
  :rush       => "Click the Corner Shop, or any other, to start a rush."
  :watch      => "Follow the pink slips. Point at a site to see why its order makes sense."
  :wire       => "Nobody erred, but only the shop saw its sales. Drag a wire from a shop to its factory."
  :wired_rush => "Now start a rush at a shop that has a wire, and compare the peaks."
  :road       => "Delay feeds the whip too. Click a road to shorten it, and again for a highway."
  :books      => "A shorter road calms the chain over 40 days. Meanwhile, open the Books to read what the whip costs."
  :habit      => "A bill is stock, waiting and overtime. In the Books, try a habit: make a whole firm patient."
  :roam       => "Rush that firm, and watch its bill for 60 days. Which habits save the most, and in how large a rush?"
}

var done = Set<Lesson>()
pub live current = Lesson.all.first_where(lesson => not @done.has(lesson)) else Lesson.roam

pub fn finish(lesson: Lesson) { _ = @done.add(lesson) }
pub fn start_over() { @done = Set() }
