// The folder that the editor and the reporters fill: plan.json, standby/ and copy/.
import cores
import io
import ./filings { Filing }
import ./plan { BadPlan, Name, Plan, is_sound }
import ./stories { Flaw, Story, have_names }

pub type Newsroom { folder: Path }

// The night can't begin until the editor mends this.
pub data NotReady { reason: Text }

pub fn Newsroom.new(folder: Path) -> Newsroom { Newsroom { folder } }

pub fn Newsroom.read_plan(self) -> Plan {
  claim if succeeds { is_sound(result) }

  plan.parse(read_file("{@folder}/plan.json")) catch e {
    fail match e {
      BadPlan(bad) => NotReady { reason: "plan.json: {bad.reason}" }
      io.Error(cause) => NotReady { reason: cause.unquoted() }
    }
  }
}

// Standbys are set before the night begins, so that none can let the editor down at the last
// moment.
pub fn Newsroom.read_standbys(self, page_plan: Plan) -> List<Story> {
  claim if succeeds { have_names(result, page_plan.standbys) }
  claim if succeeds {
    every standby in result { standby.cuts.is_empty() }
  }

  page_plan.standbys.map(name => {
    stories.typeset(name, read_file("{@folder}/standby/{name}.txt"), page_plan.width) catch e {
      fail match e {
        Flaw(flaw) => NotReady { reason: "standby/{name}.txt: {flaw.description}" }
        io.Error(cause) => NotReady { reason: cause.unquoted() }
      }
    }
  })
}

// Only the claim below calls this, so that a slip in the code's own path can't change both.
fn Newsroom.copy_file(self, name: Name) -> Path { "{@folder}/copy/{name}.txt" }

// This may hang, but it only holds up its own task. Returns none if that's interrupted.
pub fn Newsroom.read_copy(self, name: Name) -> Filing? {
  // No other story's file is read, and copy is just what that read gave.
  claim before read_file(path) { path == @copy_file(name) }
  claim if result is some(:found(source)) { last read_file(_) returned bytes and bytes == source }
  claim if result is some(:missing | :unreadable(_)) { read_file failed _ }

  source = cores.without_blocking(() => read_file("{@folder}/copy/{name}.txt")) catch e {
    return match e {
      io.Error(cause) if cause.reason is :missing => Filing.missing
      io.Error(cause) => Filing.unreadable("{cause.reason}")
      cores.Interrupted(_) => none
    }
  }

  Filing.found(source)
}

// Reading a named pipe would hold up the whole night.
fn read_file(path: Path) -> List<u8> {
  claim before io.stat(looked_at) { looked_at == path }
  claim if succeeds {
    last io.read(from, _) returned bytes and from == path and bytes == result
  }

  if io.stat(path) is some(stat) and stat.kind is not :file { fail io.error(path, :not_file) }
  io.read(path)
}
