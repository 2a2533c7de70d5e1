// The living animals, each with its fat and what it would pay to lead, and the choice of a team.
import browser
import icons { Icon }
import ../rules/bison { Bison, Kind }
import ../rules/herd { Group }
import ../rules/quote { Offer }
import ../selection
import ../session
import ../words
import ./change { Change }
import ./ledger { Ledger }

// The bars share a scale, which is the most that any animal can carry.
const full_bar = Kind.bull.most_fat

pub view Roster() {
  var open_ledger: Int? = none
  var above = 0
  var below = 0
  var header_height = 0
  live herd = session.played.herd

  // A scroll bar is easy to miss, and some browsers hide it, so the cards out of view are counted.
  fn count_hidden(list: HTMLElement) {
    frame = list.get_bounding_client_rect()
    (@above, @below) = (0, 0)
    for card in list.children {
      box = card.get_bounding_client_rect()
      middle = box.top + box.height / 2.0
      if middle < frame.top { @above += 1 }
      if middle > frame.bottom { @below += 1 }
    }
  }

  fn keep_count(list: HTMLElement) {
    list.on_scroll(_ => count_hidden(list))
    ResizeObserver(_ => count_hidden(list)).observe(list)
    MutationObserver(_ => count_hidden(list)).observe(list, child_list: true)
  }

  // The header takes one line or two, and is taller on a touch screen.
  fn keep_height(header: HTMLElement) {
    ResizeObserver(_ => @header_height = header.offset_height).observe(header)
  }

  <section
    class="roster panel"
    aria-labelledby="who-leads"
    style.--header-height="{@header_height}px"
  >
    <header on.mount={keep_height(element)}>
      <h2 id="who-leads">
        if session.played.is_winter() { "Who takes the lead?" } else { "The herd" }
      </h2>
      <button class="ghost small" on.click={@open_ledger = selection.team[0]}>"Ledgers"</button>
      if session.played.is_winter() { <Groups/> }
    </header>
    <div class="window">
      if @above > 0 { <span class="more above">"↑ {@above} more"</span> }
      <div class="animals" role="group" aria-labelledby="who-leads" on.mount={keep_count(element)}>
        for number, animal in @herd.animals key number {
          if animal.is_alive() {
            <Card number={number} animal={animal} on.open={@open_ledger = number}/>
          }
        }
      </div>
      if @below > 0 { <span class="more below">"↓ {@below} more"</span> }
    </div>
  </section>
  if @herd.head_count() > 0 {
    <p class="leaders" aria-live="polite">{words.who_leads(session.played, selection.team)}</p>
  }
  if @open_ledger is some(number) { <Ledger first={number} on.close={@open_ledger = none}/> }
}

view Groups() {
  <div class="groups segmented" role="group" aria-label="Pick a team">
    for group in Group.all {
      members = session.played.herd.members_of(group)
      <button
        aria-pressed={members == selection.team}
        disabled={members.is_empty()}
        on.click={selection.choose_group(group)}
      >
        {group.label}
      </button>
    }
  </div>
}

view Card(number: Int, animal: Bison, on.open) {
  live is_member = selection.team.has(number)
  live is_alone = selection.team == [number]
  live role = if @is_member and not @is_alone {
    words.role_in_team(animal.kind(), number, selection.offer)
  } else {
    words.role_of(
      animal.kind(),
      session.played.breaking_cost(number, selection.goal),
      session.played.is_winter(),
    )
  }

  live fat = animal.fat.amount
  live fat_after: Int = if selection.offer is :quoted(quote) {
    quote.fat_after.get(number) else @fat
  } else {
    @fat
  }

  <div class="animal" class.leader={@is_member} class.doomed={@fat_after == 0}>
    <label class="face">
      <input
        type="radio"
        name="leader"
        class="sr-only"
        aria-label="{animal.name} leads"
        checked={@is_alone}
        disabled={not animal.can_break_trail()}
        on.change={selection.choose_team([number])}
        on.keydown={if event.key.starts_with("Arrow") { event.stop_propagation() }}
      />
      <strong>{animal.name}</strong>
      <span class="fat">
        "{@fat} "
        if @fat_after != @fat { <Change amount={@fat_after - @fat}/> }
      </span>
      <small>{@role}</small>
      <Bar fat={@fat} fat_after={@fat_after} most={animal.kind().most_fat}/>
    </label>
    <label class="join">
      <input
        type="checkbox"
        aria-label="{animal.name} is in the team"
        checked={@is_member}
        disabled={@is_alone or not animal.can_break_trail()}
        on.change={selection.join_or_leave(number)}
      />
    </label>
    <button
      class="plain open-ledger"
      aria-label="{animal.name}'s ledger"
      data-tip="Every gain and loss"
      on.click={on.open()}
    >
      <Icon name={icons.scroll_text}/>
    </button>
  </div>
}

view Bar(fat: Int, fat_after: Int, most: Int) {
  <span class="bar" style.width="{100 * most / full_bar}%">
    <span class="kept" style.width="{100 * min(fat, fat_after) / most}%"></span>
    <span
      class={if fat_after > fat { "gained" } else { "lost" }}
      style.width="{100 * (fat_after - fat).abs() / most}%"
    ></span>
  </span>
}
