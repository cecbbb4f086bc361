// Fields that several forms share.
import ../rules/dating
import ../rules/facade { Facade, Style, Wall }
import ./elevation { Elevation }

// Says how the date is read as it's typed, so that a loose one holds no surprises.
pub view DateField(
  label: Str,
  edit value: Text,
  hint: Str = "Such as 1903, c. 1900 or the 1920s.",
) {
  live date = dating.parse(@value)
  live is_unreadable = @date is none and not @value.is_blank()

  <label>
    {label}
    <input aria-label={label} aria-invalid={@is_unreadable} autocomplete="off" value={edit @value}/>
    <small aria-live="polite">
      if @date is some(date) {
        "Read as {date.span.words()}."
      } else if @is_unreadable {
        "Try 1903, 1901–05, c. 1900 or the 1920s."
      } else {
        {hint}
      }
    </small>
  </label>
}

pub view FacadeFields(edit value: Facade, is_print: Bool = false) {
  <div class="fields facade">
    <Elevation facade={@value} is_print={is_print}/>
    <label>
      "Style"
      <select aria-label="Style" value={edit @value.style}>
        for choice in Style.all { <option value={choice.name}>{choice.label}</option> }
      </select>
    </label>
    <label>
      "Walls"
      <select aria-label="Walls" value={edit @value.wall}>
        for choice in Wall.all { <option value={choice.name}>{choice.label}</option> }
      </select>
    </label>
    <label>
      "Storeys"
      <select aria-label="Storeys" value={edit @value.storeys}>
        for count in 1..=3 { <option value="{count}">"{count}"</option> }
      </select>
    </label>
  </div>
}
