// The thin bars that stand beside figures.

// A time, split into what goes on the questions that are wanted, on new lead-ins, and on lead-ins
// that the tray has already paid for. A count of people has only the first part.
pub view Bar(whole: Int, wanted: Int, lead_ins: Int = 0, paid: Int = 0) {
  <div class="bar" aria-hidden="true">
    <i class="wanted" style.width="{percent(wanted, whole)}%"></i>
    <i class="lead-in" style.width="{percent(lead_ins, whole)}%"></i>
    <i class="paid" style.width="{percent(paid, whole)}%"></i>
  </div>
}

pub fn percent(part: Int, whole: Int) -> F64 { F64(part * 1000 / max(whole, 1)) / 10.0 }
