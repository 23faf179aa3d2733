// What a profile says of a run: where its fuel went, and why its loops weren't cleared.

// `outside` is the fuel that was used outside every `for`. The loops come with the most checked and
// stepwise fuel first, and then in the order of their instructions.
pub data Report { fuel_used: Size, outside: Size, loops: List<LoopReport> }

// The `for` at `instruction`. Its fuel is `checked` if it was used with every access checked, and
// in no `for` further in. Otherwise the loop was cleared, along with any inside it, and the fuel is
// `stepwise` if some steps had to go a pass at a time.
pub data LoopReport { instruction: Size, checked: Size = 0, stepwise: Size = 0, fast: Size = 0 }

pub fn LoopReport.fuel(self) -> Int { @checked + @stepwise + @fast }
