// Finds the preset that a name stands for, even while new names are waiting to be taken in. This is
// what `load` and `earlier` print, and what `inherit` takes for its source.
import ./bank { Bank, Name }
import ./intake
import ./preset { Preset }

// Returns the preset that startup would leave under this name, and changes no file.
pub fn look_up(presets: Bank, name: Name) -> Preset? {
  // A name that has a rich file loads just what its own files hold, unless it has been renamed.
  claim if succeeds {
    any Bank.read(_, read_name) returned files {
      read_name == name
        and (result == files.recover()?.preset
          or files.new_companion() is not none
          or (files.companion is :missing and result is none))
    }
  }

  files = presets.read(name)

  // Only a new name, or a preset whose companion is missing, depends on the rest of the bank.
  if files.new_companion() is not none {
    match intake.survey(presets).origins.get(name) {
      some(:renamed(former)) => return presets.read(former).recover()?.preset
      some(:copied(offer)) => return Preset { sound: offer.sound }
      some(:imported(_)) | none => {}
    }
  } else if files.missing_companion() is not none {
    if intake.survey(presets).origins.any((_, origin) => origin == :renamed(name)) { return none }
  }

  files.recover()?.preset
}
