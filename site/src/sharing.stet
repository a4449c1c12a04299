// Sends the open pattern elsewhere, as a picture, as text or as a link.
import browser
import router
import widgets/toasts
import ./library
import ./pattern { title_of }
import ./picture { picture_of }
import ./workbench

// The text goes after the #, which a browser never sends to the page's host.
const link_prefix = "#pattern="

pub fn download_chart() {
  (title, sizes) = (title_of(workbench.text), workbench.pattern.sizes)
  heading = if sizes.size > 1 { "{title} ({sizes[workbench.size]})" } else { title }
  picture = picture_of(heading, workbench.chart, workbench.key, workbench.size)
  Files.download(Files.from_bytes("{heading}.svg", "image/svg+xml", picture))
}

pub fn download_text() {
  Files.download(Files.from_bytes("{title_of(workbench.text)}.txt", "text/plain", workbench.text))
}

pub action copy_link() {
  skip if running

  link = window.location.href.cut('#').0 + link_prefix + workbench.text.percent_encode()
  if await Clipboard.write(link) {
    toasts.show("The link is copied. It holds the pattern as it is now.", kind: :success)
  } else {
    toasts.show("This browser wouldn't copy the link.", kind: :error)
  }
}

task open_links {
  restart on router.url

  (_, some(encoded)) = router.url.cut_text(link_prefix) else return
  if encoded.percent_decode() is some(text) {
    library.add(text)
  } else {
    toasts.show("That link is damaged, so its pattern can't be opened.", kind: :error)
  }

  // Otherwise a reload would open the link's pattern again, in place of the changes made to it.
  router.replace("#")
}
