// What the benches share to check their answers and their times.

pub data WrongAnswer { about: Text }
pub data TooSlow { about: Text, time: Duration, limit: Duration }

pub shared type Counter { pub count: Int = 0 }

pub fn Counter.add(edit self, amount: Int) { @count += amount }
pub fn Counter.total(self) -> Int { @count }

pub shared port OpenTickets = Counter { add, total }
