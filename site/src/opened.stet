// The bar whose form is open is in the address, so Back closes it and a link can lead to it.
import router
import ./bars { Bar }

pub live bar = Bar.from_name(router.query("bar") else "")

pub fn open(next: Bar) {
  if @bar is none { router.step("/?bar={next.name}") } else { router.replace("/?bar={next.name}") }
}

pub fn close() { router.return_to("/") }
