// Plays generated actions, and then written stories, on the server and on a plain model of it. The
// two have to agree after every step.
import keys
import server/scenarios
import ./driver { Action, Driver }
import ./scene { with_server }

with scenarios
with Keys, keys.KeyChecks = scene.fake_keys()

type Actions = List<Action> where it.size <= 16

test "the server agrees with a pile of signed papers" (actions: Actions) {
  set_time_limit(5m)
  with_server(() => {
    var driver = Driver.new()
    for action in actions {
      _ = driver.act(action)
      driver.compare()
    }
  })
}

test "the server agrees with the papers, starting from claims of every status" (actions: Actions) {
  set_time_limit(5m)
  with_server(() => {
    var driver = Driver.new()
    opening: List<Action> = [
      :lose_all(:main, 0),
      :file(:sofa, :family, :noon),
      :file(:desk, :family, :noon),
      :file(:manuals, :officer, :noon),
      :settle(:manuals, :half),
      :deliver(:urgent, :crib, :desk, 4),
      :file(:crib, :family, :noon),
      :withdraw(:crib, :family),
    ]
    for action in opening { _ = driver.act(action) }
    expect driver.move.claims().map(seen => seen.status)
      == ["open", "recovered", "settled", "withdrawn"]
    for action in actions {
      _ = driver.act(action)
      driver.compare()
    }
  })
}

// Generated actions seldom get this far, so these stories say what each step is answered.
fn play(story: [(Action, Int)]) {
  with_server(() => {
    var driver = Driver.new()
    for (action, status) in story {
      expect driver.act(action) == status
      driver.compare()
    }
  })
}

test "papers that are entered late keep their own dates, but can't go out of order" {
  play([
    (:transfer(:piano, :from_storage), 204),
    (:pick_up(:desk, :main, 0), 201),
    (:hand_over(:main, :manuals, 2), 409),
    (:hand_over(:main, :manuals, 2), 201),
    (:pick_up(:sofa, :main, 0), 409),
    (:hand_over(:from_storage, :canoe, 0), 201),
    (:deliver(:main, :sofa, :piano, 2), 409),
    (:deliver(:main, :sofa, :piano, 2), 201),
    (:lose_all(:urgent, 4), 201),
    (:deliver(:main, :desk, none, 4), 201),
    (:void_latest(:main), 204),
    (:void_latest(:urgent), 204),
    (:lose_all(:urgent, 0), 201),
    (:deliver(:urgent, :lamp, :sofa, 2), 409),
    (:deliver(:urgent, :lamp, :sofa, 2), 201),
  ])
}

test "a receipt that's entered after a delivery counts if it's dated by then" {
  play([
    (:deliver(:urgent, :lamp, :desk, 0), 201),
    (:pick_up(:desk, :main, 0), 409),
    (:pick_up(:desk, :main, 2), 201),
    (:pick_up(:lamp, :urgent, 2), 409),
    (:pick_up(:lamp, :urgent, 4), 201),
    (:lose_all(:main, 0), 201),
    (:hand_over(:main, :manuals, 1), 201),
    (:void_receipt(0), 409),
    (:file(:sofa, :family, :noon), 201),
    (:hand_over(:main, :manuals, 4), 409),
    (:void_latest(:urgent), 204),
    (:void_receipt(1), 204),
  ])
}

test "corrections and strikes change the weight, and never hide a loss" {
  play([
    (:correct(:canoe, :mover, :flip_exemption), 403),
    (:correct(:canoe, :officer, :flip_exemption), 204),
    (:strike(:lamp, :mover), 204),
    (:list(:lamp, :main), 201),
    (:correct(:lamp, :mover, :reweigh), 204),
    (:deliver(:main, :desk, none, 0), 201),
    (:strike(:desk, :officer), 409),
    (:strike(:lamp, :officer), 409),
    (:correct(:desk, :officer, :describe), 204),
    (:correct(:manuals, :officer, :flip_exemption), 204),
    (:transfer(:desk, :urgent), 409),
    (:void_latest(:main), 204),
    (:strike(:desk, :mover), 403),
    (:strike(:desk, :officer), 204),
    (:transfer(:piano, :from_storage), 204),
    (:lose_all(:from_storage, 0), 201),
  ])
}

test "an officer's correction follows its line, and ends with it" {
  play([
    (:correct(:lamp, :officer, :describe), 204),
    (:correct(:lamp, :mover, :reweigh), 403),
    (:correct(:desk, :mover, :reweigh), 204),
    (:transfer(:lamp, :storage), 204),
    (:strike(:lamp, :mover), 403),
    (:correct(:lamp, :officer, :reweigh), 204),
    (:strike(:lamp, :officer), 204),
    (:list(:lamp, :storage), 201),
    (:strike(:lamp, :mover), 204),
  ])
}

test "receipts are voided from the last back, and each item returns to its own mover before" {
  play([
    (:hand_over(:main, :manuals, 0), 201),
    (:hand_over(:main, :lamp, 0), 201),
    (:void_receipt(1), 409),
    (:void_receipt(0), 204),
    (:void_receipt(0), 409),
    (:hand_over(:main, :lamp, 4), 201),
    (:transfer(:sofa, :urgent), 204),
    (:deliver(:urgent, :sofa, :desk, 0), 201),
    (:void_receipt(0), 409),
    (:void_latest(:urgent), 204),
    (:void_receipt(0), 204),
    (:void_receipt(2), 204),
    (:correct(:desk, :mover, :reweigh), 403),
  ])
}

test "a voided receipt stores nothing, but keeps its tags from every mover's edits" {
  play([
    (:hand_over(:storage, :piano, 0), 201),
    (:void_receipt(0), 204),
    (:transfer(:canoe, :main), 409),
    (:void_receipt(1), 204),
    (:transfer(:canoe, :main), 204),
    (:strike(:canoe, :mover), 403),
    (:strike(:canoe, :officer), 204),
    (:void_receipt(1), 409),
    (:list(:canoe, :urgent), 201),
    (:correct(:canoe, :mover, :describe), 403),
    (:correct(:lamp, :mover, :describe), 204),
    (:pick_up(:canoe, :urgent, 0), 201),
    (:void_receipt(0), 204),
  ])
}

test "a mover signs again for what it holds only to take it into its warehouse" {
  play([
    (:share_mover(:storage, :main), 200),
    (:share_mover(:from_storage, :main), 200),
    (:transfer(:sofa, :storage), 204),
    (:pick_up(:sofa, :storage, 0), 201),
    (:transfer(:sofa, :main), 409),
    (:transfer(:sofa, :from_storage), 204),
    (:pick_up(:sofa, :from_storage, 0), 409),
    (:transfer(:sofa, :storage), 204),
    (:pick_up(:sofa, :storage, 0), 409),
    (:hand_over(:storage, :piano, 0), 201),
    (:void_receipt(0), 204),
    (:share_mover(:storage, :main), 200),
    (:pick_up(:sofa, :storage, 0), 409),
    (:void_receipt(1), 204),
    (:pick_up(:sofa, :storage, 0), 201),
  ])
}

test "an item can come with any shipment, unless it's on a storage one now" {
  play([
    (:deliver(:main, :sofa, :piano, 0), 409),
    (:transfer(:lamp, :storage), 204),
    (:deliver(:main, :sofa, :lamp, 0), 409),
    (:transfer(:piano, :from_storage), 204),
    (:deliver(:main, :sofa, :piano, 0), 201),
    (:transfer(:piano, :storage), 409),
  ])
}

test "a claim outlasts its deadline and its item's return, but a family can't file it again late" {
  play([
    (:lose_all(:main, 1), 201),
    (:file(:sofa, :family, :noon), 201),
    (:deliver(:urgent, :crib, :sofa, 0), 201),
    (:settle(:sofa, :all), 409),
    (:withdraw(:sofa, :family), 403),
    (:void_latest(:main), 409),
    (:void_latest(:urgent), 204),
    (:void_receipt(2), 409),
    (:settle(:sofa, :too_much), 409),
    (:correct(:sofa, :officer, :describe), 204),
    (:file(:desk, :family, :before_noon), 201),  // It's the day after the deadline.
    (:withdraw(:sofa, :family), 204),
    (:file(:sofa, :family, :before_noon), 409),
    (:file(:sofa, :officer, :noon), 201),
    (:settle(:sofa, :all), 204),
  ])
}

test "a late receipt is taken once its items' claims are settled or withdrawn" {
  play([
    (:lose_all(:main, 0), 201),
    (:file(:desk, :family, :noon), 201),
    (:pick_up(:desk, :main, 2), 409),
    (:settle(:desk, :half), 204),
    (:pick_up(:desk, :main, 4), 201),
    (:void_receipt(0), 409),
    (:lose_all(:urgent, 0), 201),
    (:file(:lamp, :family, :noon), 201),
    (:withdraw(:lamp, :family), 204),
    (:pick_up(:lamp, :urgent, 3), 201),
    (:withdraw(:desk, :officer), 204),
    (:file(:desk, :officer, :noon), 201),
  ])
}

test "a withdrawn claim has nothing to do with a new item that takes its tag" {
  play([
    (:lose_all(:main, 0), 201),
    (:file(:desk, :family, :noon), 201),
    (:withdraw(:desk, :family), 204),
    (:void_latest(:main), 204),
    (:strike(:desk, :officer), 204),
    (:list(:desk, :urgent), 201),
    (:pick_up(:desk, :urgent, 0), 201),
    (:lose_all(:urgent, 0), 201),
    (:file(:desk, :family, :noon), 201),
    (:deliver(:main, :sofa, :desk, 0), 201),
    (:void_latest(:main), 204),
  ])
}
