// Generated steps, each of which is taken on both the server and a plain model of it.
import json
import server/scenarios { Reply, TestClient, kill, start }
import ./helpers {
  Maker, ModelName, ask_for_key, behind, engineer_with_models, fetch, hold, id_of, is_bad,
  is_conflict, is_refused, log_in, new_drive, no_set_for_it, no_set_for_its_hold, proposal, publish,
  release, revoke, set_bench, shows_no_key, stages_of, with_key, with_server, with_trial, withdraw,
}

with helpers

// ## Uploads, keys and revocations

type Action =
  | upload(ModelName, i16)
  | add_drive(ModelName)
  | new_key(u8, Maker)
  | revoke(u8)
  | restart

type Actions = List<Action> where it.size <= 12

// Every key that was ever made, including those that shouldn't work any more.
data IssuedKey {
  client: TestClient,
  drive: Int,
  model: ModelName,
  maker: Maker,
  works: Bool = true,
}

data PlainRegistry {
  // Each model's accepted values of ki_raw, oldest first.
  gains: [List<Int>; 2] = [[], []],
  keys: List<IssuedKey> = [],
  revoked: Set<Int> = Set(),
}

fn PlainRegistry.add_drive(edit self, ann: TestClient, model: ModelName) {
  (drive, client) = new_drive(ann, model.name, "SN {@keys.size}")
  @keys.push(IssuedKey { client, drive, model, maker: :ann })
}

fn PlainRegistry.end_keys(edit self, drive: Int) {
  for edit key in @keys {
    if key.drive == drive { key.works = false }
  }
}

// Takes the action on both the server and the model.
fn PlainRegistry.act(edit self, ann: TestClient, action: Action) {
  match action {
    :upload(model, ki_raw) => {
      // A raw integer of 1 is 0.000030517578125 in Q15.
      ki = "{Int(ki_raw) * 30_517_578_125}e-15"
      is_safe = Int(ki_raw).abs() * 2_048 * 64 < 1 << 31
      expect publish(ann, model.name, proposal(ki: ki, steps: 64)).status()
        == if is_safe { 201 } else { 422 }
      if is_safe { @gains[Int(model)].push(ki_raw) }
    }
    :add_drive(model) => @add_drive(ann, model)
    :new_key(pick, maker) => {
      last = @keys[pick % @keys.size]
      reply = ask_for_key(log_in(maker.name), last.drive, maker.name)
      expect reply.status() == if @revoked.has(last.drive) { 409 } else { 201 }
      @end_keys(last.drive)
      if reply.status() == 201 {
        @keys.push(IssuedKey {
          client: with_key(reply),
          drive: last.drive,
          model: last.model,
          maker,
        })
      }
    }
    :revoke(pick) => {
      drive = @keys[pick % @keys.size].drive
      expect revoke(ann, drive).status() == 200
      @revoked.add(drive)
      @end_keys(drive)
    }
    :restart => {
      kill()
      start([])
    }
  }
}

fn PlainRegistry.check_fetch(self, key: IssuedKey) {
  (reply, gains) = (key.client.get("/gains"), @gains[Int(key.model)])
  if not key.works {
    expect reply.status() == 401
  } else if gains.last() is some(ki_raw) {
    expect reply.text_at("model") == key.model.name
    expect reply.int_at("version") == gains.size and reply.int_at("ki_raw") == ki_raw
  } else {
    expect reply.status() == 404
  }
}

// `ids` has each Maker's id.
fn PlainRegistry.check_makers(self, listed: Reply, ids: [Text]) {
  for i in 0..listed.int_at("items.size") {
    drive = listed.int_at("items.{i}.id")
    match @keys.first_where(key => key.drive == drive and key.works) {
      some(key) => expect listed.text_at("items.{i}.key_made_by") == ids[Int(key.maker)]
      none => expect shows_no_key(listed, "items.{i}.")
    }
  }
}

test "after any actions, every key gets what a plain model says" (actions: Actions) {
  set_time_limit(5m)
  with_server(() => {
    ann = engineer_with_models()
    ids = Maker.all.map(maker => id_of(log_in("admin"), maker.name))
    var registry = PlainRegistry {}
    for model in ModelName.all { registry.add_drive(ann, model) }
    for action in actions {
      registry.act(ann, action)
      for key in registry.keys { registry.check_fetch(key) }
      for model in ModelName.all {
        registry.check_makers(ann.get("/models/{model.name}/drives"), ids)
      }
    }
  })
}

// ## Stages, holds and what each drive is due

// A rig has two drives of mx, and one of vx.
type Slot = Int where 0 <= it <= 2

// Counts down from a model's highest version, and may name one that there isn't.
type Depth = Int where 0 <= it <= 2

type RigStep =
  | upload(Slot, Bool)
  | try_out(Slot)
  | poll(Slot)
  | release(Slot, Depth)
  | withdraw(Slot, Depth)
  | place(Slot, Bool)
  | hold(Slot, Depth)
  | lift(Slot)
  | retire(Slot)

type RigSteps = List<RigStep> where it.size <= 24

data RigSet { stage: Text, is_tried: Bool = false }

data RigDrive {
  id: Int,
  key: TestClient,
  model: ModelName,
  bench: Bool = false,
  held: Int? = none,
  is_revoked: Bool = false,
  fetched: Int? = none,
}

data PlainRig { ann: TestClient, drives: List<RigDrive>, sets: [List<RigSet>; 2] = [[], []] }

fn PlainRig.due(self, drive: RigDrive) -> Int? {
  if drive.is_revoked { return none }
  if drive.held is some(version) {
    stage = @sets[Int(drive.model)][version - 1].stage
    if stage == "withdrawn" or (stage == "trial" and not drive.bench) { return none }
    return version
  }

  at = try @sets[Int(drive.model)].find_last_where(set => {
    set.stage == "released" or (drive.bench and set.stage == "trial")
  })

  at + 1
}

fn PlainRig.is_behind(self, drive: RigDrive) -> Bool {
  if drive.is_revoked { return false }
  if drive.held is not none and @due(drive) is none { return true }
  drive.fetched != @due(drive)
}

fn PlainRig.upload(edit self, model: ModelName, is_trial: Bool) {
  @sets[Int(model)].push(RigSet { stage: if is_trial { "trial" } else { "released" } })
  expect publish(@ann, model.name, with_trial("{is_trial}")).status() == 201
}

fn PlainRig.poll(edit self, slot: Slot) {
  drive = @drives[slot]
  if drive.is_revoked {
    expect drive.key.get("/gains").status() == 401
    return
  }

  version = @due(drive) else {
    why = if drive.held is none { no_set_for_it } else { no_set_for_its_hold }
    expect is_refused(drive.key, why)
    return
  }

  expect fetch(drive.key) == version
  if drive.bench { @sets[Int(drive.model)][version - 1].is_tried = true }
  @drives[slot].fetched = version
}

fn PlainRig.release(edit self, model: ModelName, depth: Depth) {
  sets = @sets[Int(model)]
  version = sets.size - depth
  reply = release(@ann, model.name, version)
  if version < 1 {
    expect reply.status() == 404
  } else if sets[version - 1].stage == "released" {
    expect reply.status() == 200
  } else if sets[version - 1].stage == "withdrawn" {
    expect is_conflict(reply, "withdrawn")
  } else if sets[version..].any(higher => higher.stage == "released") {
    expect is_conflict(reply, "superseded")
  } else if not sets[version - 1].is_tried {
    expect is_conflict(reply, "not_tried")
  } else {
    expect reply.status() == 200
    @sets[Int(model)][version - 1].stage = "released"
  }
}

fn PlainRig.hold(edit self, slot: Slot, version: Int?) {
  reply = hold(@ann, @drives[slot].id, version)
  if @drives[slot].is_revoked {
    expect is_conflict(reply, "revoked")
  } else if version is some(number) and number < 1 {
    expect is_bad(reply, "version")
  } else {
    expect reply.status() == 200
    @drives[slot].held = version
  }
}

// Takes the step on both the server and the model. A step about a set is for its slot's model.
fn PlainRig.act(edit self, step: RigStep) {
  match step {
    :upload(slot, is_trial) => @upload(@drives[slot].model, is_trial)
    :try_out(slot) => {
      @upload(@drives[slot].model, is_trial: true)
      @poll(slot)
    }
    :poll(slot) => @poll(slot)
    :release(slot, depth) => @release(@drives[slot].model, depth)
    :withdraw(slot, depth) => {
      model = @drives[slot].model
      version = @sets[Int(model)].size - depth
      expect withdraw(@ann, model.name, version).status() == if version < 1 { 404 } else { 200 }
      if version >= 1 { @sets[Int(model)][version - 1].stage = "withdrawn" }
    }
    :place(slot, bench) => {
      edit drive = @drives[slot]
      expect set_bench(@ann, drive.id, bench).status() == if drive.is_revoked { 409 } else { 200 }
      if not drive.is_revoked { drive.bench = bench }
    }
    :hold(slot, depth) => @hold(slot, @sets[Int(@drives[slot].model)].size - depth)
    :lift(slot) => @hold(slot, none)
    :retire(slot) => {
      expect revoke(@ann, @drives[slot].id).status() == 200
      @drives[slot].is_revoked = true
    }
  }
}

fn PlainRig.check(self, model: ModelName) {
  drives = @drives.filter(drive => drive.model == model)
  listed = @ann.get("/models/{model.name}/drives")
  for i, drive in drives {
    expect listed.json_at("items.{i}.bench") == "{drive.bench}"
    expect listed.json_at("items.{i}.held_version") == json.encode(drive.held)
    expect listed.json_at("items.{i}.due_version") == json.encode(@due(drive))
    expect listed.json_at("items.{i}.fetched_version") == json.encode(drive.fetched)
  }

  late = behind(@ann, model.name)
  expect late == drives.filter(drive => @is_behind(drive)).map(drive => drive.id)

  // Whatever the rule is, a held drive that looks up to date has its version, and would get it
  // again.
  for drive in drives {
    if drive.held is not none and not drive.is_revoked and not late.has(drive.id) {
      expect drive.fetched == drive.held and drive.key.call("HEAD", "/gains", "").status() == 200
    }
  }

  expect stages_of(@ann, model.name) == @sets[Int(model)].map(set => set.stage)
}

test "after any steps, each stage, hold, fetch and drive that's behind is as a plain model says" (
  steps: RigSteps,
) {
  set_time_limit(5m)
  with_server(() => {
    ann = engineer_with_models()
    var rig = PlainRig { ann, drives: [] }
    for slot, model in [ModelName.mx, :mx, :vx] {
      (id, key) = new_drive(ann, model.name, "SN {slot}")
      rig.drives.push(RigDrive { id, key, model })
    }

    // Every run starts with a trial that can be released, and ends with a fetch by each drive.
    opening: List<RigStep> = [:place(0, true), :place(2, true), :try_out(0)]
    closing: List<RigStep> = [:release(0, 0), :poll(0), :poll(1), :poll(2)]
    for step in opening + steps + closing {
      rig.act(step)
      for model in ModelName.all { rig.check(model) }
    }
  })
}

// Drawn steps seldom reach some of these, such as a hold that can't be met before a first fetch.
test "a drive in each state that one version can put it in is as a plain model says" {
  set_time_limit(5m)
  var steps: List<RigStep> = [:place(0, each(false, true)), :upload(0, each(false, true))]
  for step in [RigStep.poll(0), :hold(0, 0), :withdraw(0, 0), :place(0, false)] {
    if each(false, true) { steps.push(step) }
  }

  steps.push(:poll(0))
  with_server(() => {
    ann = engineer_with_models()
    (id, key) = new_drive(ann, "mx")
    var rig = PlainRig { ann, drives: [RigDrive { id, key, model: :mx }] }
    for step in steps {
      rig.act(step)
      rig.check(:mx)
    }
  })
}
