// The archive that this browser keeps, and the index that follows from it.
import storage
import time
import ./rules/index { Index }
import ./rules/years { Year }
import ./sample/larkholt

const sample = larkholt.records()

live saved = storage.slot("archive", sample)

pub var this_year: Year = Year.of(time.date(Clock.now()).year) else years.latest

pub live archive = @saved.value
pub live town = @archive.town
pub live index = Index.of(@archive)
