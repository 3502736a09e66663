// The fields for one line of a situation that the neighbors are making up.
import icons { Icon }
import ../rules/items { CustomKind, Item }
import ../rules/refusal { Refusal }
import ../rules/sketch { Field, Pick, Row }
import ./advice { Advice }

pub fn id_of(field: Field) -> HtmlName {
  match field {
    :pick(position) => "sketch-pick-{position}"
    :name(position) => "sketch-name-{position}"
    :kind(position) => "sketch-kind-{position}"
    :bill(position) => "sketch-bill-{position}"
    else => "sketch-{field.name}"
  }
}

fn value_for(pick: Pick) -> Text {
  if pick is :listed(item) { item.slug() } else { pick.name }
}

pub view RowFields(
  row: Row,
  position: Int,
  pickable: [Item],
  refusal: Refusal<Field>?,
  on.change: Row,
  on.remove,
) {
  live number = position + 1

  fn choose(option: Str) {
    picks: List<Pick> = [Pick.nothing, :new] + pickable.map(item => Pick.listed(item))
    pick = picks.first_where(it => value_for(it) == option) else panic("it's one of the options")
    on.change(Row { ..row, pick })
  }

  <div class="card line">
    <label>
      "Line {@number}"
      <select
        id={id_of(:pick(position))}
        aria-label="Line {@number}"
        value={value_for(row.pick)}
        on.change={choose(value)}
      >
        <option value={value_for(:nothing)}>"Pick one…"</option>
        <option value={value_for(:new)}>"Something new"</option>
        <Options title="Yours so far" items={pickable.filter(item => item is :custom(_))}/>
        <Options title="The form's" items={pickable.filter(item => item is not :custom(_))}/>
      </select>
      <Advice field={:pick(position)} refusal={refusal}/>
      match row.pick {
        :listed(:custom(custom)) => <small>"{custom.kind.label}."</small>
        :listed(item) => <small>"This goes by your terms for {item.phrase()}."</small>
        else => {}
      }
    </label>
    <button
      type="button"
      class="ghost icon remove"
      aria-label="Remove line {@number}"
      on.click={on.remove()}
    >
      <Icon name={icons.x}/>
    </button>
    if row.pick == :new {
      <label>
        "Name"
        <input
          id={id_of(:name(position))}
          aria-label="Name of line {@number}"
          autocomplete="off"
          autocapitalize="none"
          value={row.name}
          on.input={on.change(Row { ..row, name: value })}
        />
        <Advice field={:name(position)} refusal={refusal}/>
        <small>
          "It goes into a sentence, as “the parking permit” or “renewing the permit” would."
        </small>
      </label>
      <label>
        "Kind"
        <select
          id={id_of(:kind(position))}
          aria-label="Kind of line {@number}"
          value={row.kind}
          on.change={on.change(Row { ..row, kind: value })}
        >
          <option value="">"Pick one…"</option>
          for kind in CustomKind.all { <option value={kind.name}>{kind.label}</option> }
        </select>
        <Advice field={:kind(position)} refusal={refusal}/>
        <small>
          "You can correct the name later. The kind can change only between the first two costs, or between the two jobs."
        </small>
      </label>
    }
    if row.needs_a_bill() {
      <label>
        "Bill, in dollars"
        <input
          id={id_of(:bill(position))}
          aria-label="Bill for line {@number}"
          inputmode="decimal"
          autocomplete="off"
          value={row.bill}
          on.input={on.change(Row { ..row, bill: value })}
        />
        <Advice field={:bill(position)} refusal={refusal}/>
      </label>
    }
  </div>
}

view Options(title: Str, items: [Item]) {
  if items.is_empty() { return }

  <optgroup label={title}>
    for item in items key item.slug() {
      <option value={item.slug()}>{item.capitalized_label()}</option>
    }
  </optgroup>
}
