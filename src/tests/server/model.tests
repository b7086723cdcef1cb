// The whole server, against a plain model.

import json
import server/scenarios { Reply, TestClient, kill, start }
import /src/main { with_server }
import ./bodies { Draft, Sharing, gulu, resource }
import ./calls {
  add_item, assemble, hire, index_pages, is_refused, log_in, replace_item, set_minimums, share,
  would_recall,
}
import ./expected_html { index_html, link_html }

type Name = a | b | c
type Place = gulu | lira
type Shared = everywhere | only(Place) | nowhere
type Shelf = top | bottom
type Few = Int where 0 <= it <= 3

// A file takes a thousand bytes for each unit of `size`, and a disk two thousand.
data Edit {
  name: Name,
  shared: Shared,
  shelf: Shelf?,
  size: Few,
  is_maths: Bool,
  requires: Name?,
  link: Name,
}

type Action =
  | save(Edit, recall: Bool)
  | share(Name, Shared, recall: Bool)
  | remove(Name)
  | want_maths(Place, Few)
  | assemble(Place, disk: Few, has_start_page: Bool)
  | release(Few)
  | discard(Few)
  | crash

type Actions = List<Action> where it.size <= 12

data ModelItem { saved: Edit, title: Text }

// A file that's on no shelf has a source that no other revision has.
fn ModelItem.source(self) -> Text { @saved.shelf?.name else @title }

data ModelEdition {
  path: Text,
  school: Place,
  maths_wanted: Int,
  items: Map<Name, ModelItem>,

  // What each of its paths sent when it was assembled.
  sent: List<(Text, Text)>,
  is_released: Bool = false,
  recall: (Name, Text)? = none,
}

fn ModelEdition.is_recalled(self) -> Bool { @recall is not none }

// Why this save recalls the edition, if it does.
fn ModelEdition.recall_by(self, new: ModelItem) -> Text? {
  listed = try @items.get(new.saved.name)
  if @is_recalled() { return none }
  if not new.saved.shared.allows(@school) { return "permission" }
  if listed.source() == new.source() and listed.saved.size < new.saved.size { return "size" }
  none
}

data Model {
  items: Map<Name, ModelItem> = Map(),
  saves: Int = 0,
  revisions: Set<Int> = Set(),
  maths: Map<Place, Int> = Map(),
  editions: List<ModelEdition> = [],
}

fn Shared.allows(self, school: Place) -> Bool { self == :everywhere or self == :only(school) }

// No chain of requirements has more than three items.
fn Model.is_available(self, name: Name, school: Place, depth: Int = 3) -> Bool {
  Edit { shared, requires, .. } = (@items.get(name) else return false).saved
  required = requires else return shared.allows(school)
  shared.allows(school) and (depth == 1 or @is_available(required, school, depth - 1))
}

fn Shared.sharing(self) -> Sharing {
  match self {
    :everywhere => :any_school
    :only(school) => :schools([school.name])
    :nowhere => :nobody
  }
}

fn draft_of(new: ModelItem) -> Draft {
  ModelItem { saved, title } = new
  Draft {
    ..resource(1_000 * saved.size, title, new.source()),
    sharing: saved.shared.sharing(),
    body: "[[{saved.link.name}|More]]",
    subjects: if saved.is_maths { ["maths"] } else { List<Text>() },
    requires: if saved.requires is some(name) { ["{name.name}"] } else { List<Text>() },
  }
}

fn unmet(wanted: Int, items: Map<Name, ModelItem>) -> Text {
  included = items.count((_, it) => it.saved.is_maths)
  shortfall = json.object().put("subject", "maths").put("minimum", wanted).put("included", included)
  if included < wanted { "[{shortfall.finish()}]" } else { "[]" }
}

// The index pages of an edition of these items, each of whose titles ends in its own number.
fn index_of(items: Map<Name, ModelItem>) -> List<(Text, Text)> {
  var reached = items.keys().filter(name => items[name].saved.is_maths)
  for _ in 0..2 {
    reached += reached.filter_map(name => items[name].saved.requires)
  }

  in_order = items.keys().sorted_by(name => (items[name].title.size, items[name].title[..]))
  lists: List<(Str, Str, List<Name>)> = [
    ("subject-maths.html", "maths", in_order.filter(name => items[name].saved.is_maths)),
    ("other.html", "Other material", in_order.filter(name => not reached.has(name))),
  ]

  var start_page = index_html("Gulu Primary", []), others = List<(Text, Text)>()
  for (path, heading, names) in lists {
    if names.is_empty() { continue }
    start_page.add(link_html(path, heading))
    lines = names.map(name => link_html("item-{name.name}.html", items[name].title))
    others.push((path, index_html(heading, []) + lines.join("")))
  }

  others.insert(0, ("index.html", start_page))
  others
}

// Checks a new edition against the model's library, using only what's fetched.
fn Model.inspect(
  self,
  admin: TestClient,
  summary: Reply,
  school: Place,
  budget: Int,
  has_start_page: Bool,
) -> ModelEdition {
  path = "/editions/{summary.text_at("id")}"
  contents = admin.get("{path}/contents")
  names = List.filled_by(contents.int_at("items.size"), at => {
    Name.from_name(contents.text_at("items.{at}.id")) else panic("an unknown item is listed")
  })

  var sent = List<(Text, Text)>(), total = 0
  sent.push(("{path}/contents", contents.body))
  for at, name in names {
    ModelItem { saved, title } = @items[name]
    expect saved.shared.allows(school) and names.has(saved.requires else name)
    expect contents.text_at("items.{at}.title") == title
    expect contents.text_at("items.{at}.file.source") == @items[name].source()
    expect contents.json_at("items.{at}.subjects")
      == if saved.is_maths { `["maths"]` } else { "[]" }

    page_path = "{path}/pages/{contents.text_at("items.{at}.page.path")}"
    html = admin.get(page_path).body
    link = "<a href=\"item-{saved.link.name}.html\">More</a>"
    expect html.contains(
      "<h1>{title}</h1>\n<p>{if names.has(saved.link) { link } else { "More" }}</p>"
    )
    expect html.contains("href=\"{contents.text_at("items.{at}.file.path")}\"")
    expect html.cut_text("<h2>Attachments</h2>\n").1
      == saved.requires.map(it => link_html("item-{it.name}.html", @items[it].title))
    total += html.size + 1_000 * saved.size
    sent.push((page_path, html))
  }

  items = Map.of(names, name => (name, @items[name]))
  expect summary.json_at("has_start_page") == "{has_start_page}"
  expect index_pages(admin, path) == if has_start_page { index_of(items) } else { [] }
  for (page, html) in index_pages(admin, path) {
    total += html.size
    sent.push(("{path}/pages/{page}", html))
  }

  expect summary.int_at("total_bytes") == total and total <= budget
  expect summary.int_at("budget_bytes") == budget and summary.int_at("item_count") == names.size
  expect summary.json_at("unmet_minimums") == unmet(@maths[school], items)

  unavailable = Name.all.filter(name => @items.has(name) and not @is_available(name, school))
  expect admin.get("{path}/unavailable").json_at("items")
    == json.encode(unavailable.map(name => "{name.name}"))
  ModelEdition { path, school, maths_wanted: @maths[school], items, sent }
}

// A save by either route.
fn Model.save(edit self, admin: TestClient, new: ModelItem, is_confirmed: Bool, reply: Reply) {
  name = new.saved.name
  at_risk = @editions.count(it => it.is_released and it.recall_by(new) is not none)
  if at_risk > 0 and not is_confirmed {
    expect would_recall(reply, at_risk)
  } else {
    expect reply.status() == if @items.has(name) { 200 } else { 201 }
    expect @revisions.add(reply.int_at("revision"))
    @items[name] = new
    for edit it in @editions {
      if it.recall_by(new) is some(reason) { it.recall = (name, reason) }
    }
  }

  shown = admin.get("/items/{name.name}")
  expect shown.text_at("draft.title") == @items[name].title
  expect shown.json_at("draft.sharing") == json.encode(@items[name].saved.shared.sharing())
}

// Takes the action on the server and in the model.
fn Model.perform(edit self, admin: TestClient, action: Action) {
  match action {
    :save(saved, recall) => {
      @saves += 1
      (id, new) = (saved.name.name, ModelItem { saved, title: "Version {@saves}" })
      reply = if @items.has(saved.name) {
        replace_item(admin, id, draft_of(new), recall)
      } else {
        add_item(admin, id, draft_of(new))
      }

      @save(admin, new, recall, reply)
    }
    :share(name, shared, recall) => if @items.get(name) is some(was) {
      reply = share(admin, name.name, shared.sharing(), recall)
      @save(admin, ModelItem { ..was, saved: Edit { ..was.saved, shared } }, recall, reply)
    }
    :remove(name) => {
      is_in_use = @editions.any(it => it.items.has(name) and not it.is_recalled())
      expect admin.delete("/items/{name.name}").status()
        == if is_in_use { 409 } else if @items.has(name) { 204 } else { 404 }
      if not is_in_use { _ = @items.swap_remove(name) }
    }
    :want_maths(school, count) => {
      set_minimums(admin, [("maths", count + 1)], name: "Gulu Primary", id: school.name)
      @maths[school] = count + 1
    }
    :assemble(school, 0, true) => expect assemble(admin, 0, school.name, start_page: true)
        .text_at("error")
      == "budget_too_small"
    :assemble(school, disk, has_start_page) => {
      summary = assemble(admin, 2_000 * disk, school.name, has_start_page)
      assembled = @inspect(admin, summary, school, 2_000 * disk, has_start_page)
      @editions.insert(0, assembled)
    }
    :release(at) => if edit @editions.get(at) is some(it) {
      reply = admin.post("{it.path}/release", "")
      if it.is_recalled() {
        expect is_refused(reply, "recalled")
      } else if it.is_released {
        expect reply.status() == 200
      } else if it.maths_wanted != @maths[it.school] {
        expect is_refused(reply, "school_changed")
      } else {
        expect reply.status() == 200
        expect reply.json_at("unmet_minimums") == unmet(@maths[it.school], it.items)
        it.is_released = true
      }
    }
    :discard(at) => if @editions.get(at) is some(it) {
      expect admin.delete(it.path).status() == if it.is_released { 409 } else { 204 }
      if not it.is_released { @editions.remove(at) }
    }
    :crash => {
      kill()
      start([])
    }
  }
}

fn Model.compare(self, client: TestClient, sees_drafts: Bool) {
  visible = @editions.filter(it => it.is_released or sees_drafts)
  listed = client.get("/editions")
  expect listed.int_at("results.size") == visible.size
  for at, it in visible {
    expect "/editions/{listed.text_at("results.{at}.id")}" == it.path
    expect listed.text_at("results.{at}.school") == it.school.name
    expect listed.text_at("results.{at}.status")
      == if it.is_recalled() { "recalled" } else if it.is_released { "released" } else { "draft" }
    if it.recall is some((name, reason)) {
      expect listed.text_at("results.{at}.recalled_for") == name.name
      expect listed.text_at("results.{at}.recall_reason") == reason
    }
  }

  for it in @editions {
    expect client.get(it.path).status() == if visible.has(it) { 200 } else { 404 }
    status = if not visible.has(it) { 404 } else if it.is_recalled() { 410 } else { 200 }
    for (path, body) in it.sent {
      reply = client.get(path)
      expect reply.status() == status and (status != 200 or reply.body == body)
    }
  }
}

// Two editions of a small library, of which one is released.
fn opening_actions() -> List<Action> {
  first = Edit {
    name: :a,
    shared: :everywhere,
    shelf: :top,
    size: 1,
    is_maths: true,
    requires: :b,
    link: :c,
  }

  [
    :want_maths(:gulu, 0),
    :want_maths(:lira, 1),
    :save(first, recall: false),
    :save(Edit { ..first, name: :b, requires: none }, recall: false),
    :save(
      Edit { ..first, name: :c, shared: :only(:lira), requires: none, link: :a },
      recall: false,
    ),
    :assemble(:gulu, 3, has_start_page: true),
    :release(0),
    :assemble(:lira, 3, has_start_page: false),
  ]
}

test "the server agrees with a plain model of its editions" (actions: Actions) with scenarios {
  set_time_limit(120s)
  with_server(() => {
    admin = log_in("root")
    (technician, curator) = (hire(admin, "tendo", "technician"), hire(admin, "amina", "curator"))
    var model = Model {}
    for action in opening_actions() { model.perform(admin, action) }
    for action in actions {
      model.perform(admin, action)
      model.compare(admin, sees_drafts: true)
      model.compare(technician, sees_drafts: false)
      model.compare(curator, sees_drafts: false)
    }
  })
}
