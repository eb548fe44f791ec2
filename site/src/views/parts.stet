// Small pieces that the forms share.
import icons { Icon }

// A labeled field with a unit after it.
pub view Measure(label: Str, unit: Str, hint: Str = "", children: view()) {
  <label>
    {label}
    <span class="input">children()<span aria-hidden="true">{unit}</span></span>
    if not hint.is_empty() { <small>{hint}</small> }
  </label>
}

pub view Group(title: Str, hint: Str = "", children: view()) {
  <section class="group stack">
    <hgroup>
      <h3>{title}</h3>
      if not hint.is_empty() { <p>{hint}</p> }
    </hgroup>
    children()
  </section>
}

pub view AddButton(children: view(), ...button) {
  <button type="button" class="small add" ...><Icon name={icons.plus}/>children()</button>
}

pub view RemoveButton(...button) {
  <button type="button" class="ghost icon small" ...><Icon name={icons.trash_2}/></button>
}
