// Says why a question of the designer's can't be saved or deleted.
import ../desk
import ../rules/filter { Filter }
import ../rules/words

pub view Refused(why: Str) {
  <p class="refusal alert danger" role="alert">{why}</p>
}

// Lists the conditions that are in the way, if there are any.
pub view Breaks(filters: List<Filter>, why: Str) {
  if filters.is_empty() { return }
  <div class="refusal alert danger" role="alert">
    <p>{why}</p>
    <ul>
      for i, filter in filters key i {
        <li>{words.saved_condition(desk.bank, filter, filters)}</li>
      }
    </ul>
  </div>
}
