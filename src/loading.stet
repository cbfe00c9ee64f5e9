// Reads the screens that `link` and `align` work on, or says what's wrong with their profiles.
import cli
import ./failure { Failure }
import ./link { Link }
import ./profile { Profile }
import ./screen { Screen }
import ./storage

// If the link is blocked, this fails with every fault of both profiles.
pub fn read_link(first: cli.File, second: cli.File) -> Link {
  claim if succeeds {
    result.source is :real(linked)
      and was_read_from(first, linked)
      and was_read_from(second, result.target)
  }

  // Only a fault in a profile, or one that can't be read, blocks a link.
  claim if fails {
    storage.read_profile failed
      or any storage.read_profile(_) returned saved { not screen.is_linkable(saved) }
  }

  source = storage.read_profile(first)
  target = storage.read_profile(second)
  (Link {
    source: :real(Screen.from_profile(source)),
    target: Screen.from_profile(target),
  }) catch _ {
    messages = link_blockers(first, source) + link_blockers(second, target)
    fail Failure { cause: :refused, messages }
  }
}

// If any profile is damaged or can't be linked, this fails with every fault of each.
pub fn read_screens(files: [cli.File]) -> List<Screen> {
  claim if succeeds { result.size == files.size }
  claim if succeeds {
    every at, file in files { was_read_from(file, result[at]) }
  }

  var screens = List<Screen>()
  failure.check_each(files.size, at => {
    saved = storage.read_profile(files[at])
    screens.push(Screen.from_profile(saved) catch _ {
      fail Failure { cause: :refused, messages: link_blockers(files[at], saved) }
    })
  })

  screens
}

pub fn link_blockers(file: cli.File, contents: Profile) -> List<Text> {
  screen.faults(contents).map(fault => "{file.text()} can't be linked: {fault}")
}

pub spec fn was_read_from(file: cli.File, linked: Screen) -> Bool {
  any storage.read_profile(named) returned saved {
    named == file and screen.is_linkable(saved) and linked.is_stored_in(saved)
  }
}
