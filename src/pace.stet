// How often a recurring order comes, and how long a wait for the next one may be.

pub data Pace { days: Int }

fn Pace.slack(self) -> Int { max(2, @days / 5) }

// An order that comes sooner than this isn't on time.
pub fn Pace.shortest_gap(self) -> Int { max(1, @days - @slack()) }

// A pause may miss two orders at most.
pub fn Pace.longest_gap(self) -> Int { 3 * @days + @slack() }

pub fn Pace.is_late(self, gap: Int) -> Bool { gap > @days + @slack() }

// Whether a pause is nearer to two beats than to one. From the 15th to the 1st is only late.
pub fn Pace.misses_an_order(self, gap: Int) -> Bool { 2 * gap >= 3 * @days }
