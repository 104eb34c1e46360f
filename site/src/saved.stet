// What's kept in the browser.
import storage
import ./rules/souvenir { Collection, Souvenir }

live necklaces = storage.slot("necklaces", Collection {})

pub live collection = @necklaces.value

pub fn keep_souvenir(souvenir: Souvenir) { @necklaces.change(it => it.keep(souvenir)) }
