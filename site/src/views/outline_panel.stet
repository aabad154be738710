// The outline, as a tree whose rows can be picked and dragged.
import icons { Icon }
import extra/tree_view
import extra/tree_view/movable
import extra/viewers/trees
import ../commands
import ../playback
import ../rules/outline { EntryId, Group, Listing }
import ../selection
import ../suggestions
import ../workspace
import ./outline_tools { OutlineTools, make_move }

fn tree_items(group: Group) -> List<trees.Item> {
  group.entries.map(entry => trees.Item {
    id: "{entry.id}",
    label: workspace.current.name_of(entry.item),
    children: if entry.item is :group(inner) { tree_items(inner) } else { [] },
    is_branch: entry.item is :group(_),
    starts_open: true,
  })
}

// The entries that are inside a folded group, at any depth.
fn hidden_entries(tree: trees.Tree) -> Set<EntryId> {
  var ids = Set.of(tree.nodes.filter_map(node => node.value.id.to_int()))
  for position in tree.rows {
    if tree.nodes[position].value.id.to_int() is some(id) { _ = ids.swap_remove(id) }
  }

  ids
}

pub view OutlinePanel() {
  live content = trees.from_items(tree_items(workspace.current.outline))
  live selected = selection.remembered.map(listing => "{listing.id}")
  live tree = tree_view.tree(
    @content,
    selected: @selected,
    selects_branches: true,
    on.select: selection.pick_entry(value.to_int()),
  )
  live focused = @tree.shown.nodes.get(@tree.shown.current)?.value.id.to_int()
  live hidden = hidden_entries(@tree.shown)

  task follow_folds {
    restart on @hidden

    selection.set_hidden(@hidden)
  }

  <section class="panel outline" aria-label="Outline">
    <header>
      <h2>"Outline"</h2>
      <p>"Each group offers its turn to its entries in rotation. Drag a row to move it."</p>
    </header>
    <OutlineTools content={@content}/>
    <button
      class="plain link-row"
      aria-pressed={selection.entry is none}
      on.click={selection.pick_entry(none)}
    >
      <Icon name={icons.radio_tower}/>
      {workspace.current.outline.name}
      <small>"share of link"</small>
    </button>
    if workspace.listings.is_empty() {
      <p class="hint">"The outline is empty, so every slot is idle. Add an entry to begin."</p>
    } else {
      <movable.Movable
        class="entries"
        tree={@tree}
        label="Entries"
        on.move={make_move(value)}
        on.keydown={commands.press(event, @focused)}
      >
        view text(row) {
          if workspace.listings.first_where(it => "{it.id}" == row.id) is some(listing) {
            <EntryText listing={listing} label={row.label}/>
          }
        }
      </movable.Movable>
    }
  </section>
}

view EntryText(listing: Listing, label: Str) {
  <span
    class="entry"
    class.marked={suggestions.marked_entries.has(listing.id)}
    data-entry={listing.id}
  >
    match listing.item {
      :sensor(id) => <SensorText id={id} label={label}/>
      :idle => <span class="sensor-name idle">{label}</span>
      :group(group) => {
        <b>{label}</b>
        <small>
          if group.entries.is_empty() { "empty, so idle" } else { "rotates {group.entries.size}" }
        </small>
      }
    }
    <span class="share" class.has-turn={playback.route.has(listing.id)}>
      if listing.period == 1 { "1" } else { "1/{listing.period}" }
    </span>
  </span>
}

view SensorText(id: Int, label: Str) {
  <span class="sensor-name toned" style.--hue={workspace.current.sensor(id)?.hue}>{label}</span>
  if workspace.findings is some(report) and report.channel(id)?.passes() == false {
    <span class="failing" role="img" aria-label="fails"><Icon name={icons.triangle_alert}/></span>
  }
}
