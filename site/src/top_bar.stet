// The bar along the top, from which patterns are opened and sent elsewhere.
import icons { Icon }
import uploads
import widgets/menus
import ./examples { Example }
import ./help { Help }
import ./library
import ./pattern { title_of }
import ./sharing
import ./workbench

pub view TopBar() {
  var shows_help = false

  <header>
    <h1 aria-label="Knitting Chart Writer">
      <Icon name={icons.volleyball}/><span class="wide-only">"Knitting Chart Writer"</span>
    </h1>
    <PatternMenu/>
    <ExampleMenu/>
    <uploads.FileButton
      class="ghost"
      aria-label="Open a text file"
      accept=".txt,text/plain"
      on.files={for file in value { library.open_file(file) }}
    >
      <Icon name={icons.folder_open}/><span class="wide-only">"Open"</span>
    </uploads.FileButton>
    <ExportMenu/>
    <button class="ghost" aria-label="Help" on.click={@shows_help = true}>
      <Icon name={icons.circle_question_mark}/><span class="wide-only">"Help"</span>
    </button>
  </header>
  if @shows_help { <Help on.close={@shows_help = false}/> }
}

view PatternMenu() {
  <menus.Menu aria-label="Your patterns" class="current">
    view label() {
      <span class="title">{title_of(library.open.text)}</span><Icon name={icons.chevron_down}/>
    }
    for kept in library.patterns {
      <menus.RadioItem checked={kept.id == library.open.id} on.click={library.switch_to(kept.id)}>
        {title_of(kept.text)}
      </menus.RadioItem>
    }
    <hr/>
    <menus.MenuItem on.click={library.add_blank()}>
      <Icon name={icons.plus}/>"Start a new pattern"
    </menus.MenuItem>
    <menus.MenuItem on.click={library.delete_open()}>
      <Icon name={icons.trash}/>"Delete this pattern"
    </menus.MenuItem>
  </menus.Menu>
}

view ExampleMenu() {
  <menus.Menu aria-label="Examples" class="ghost end">
    view label() {
      <Icon name={icons.sparkles}/><span class="wide-only">"Examples"</span>
    }
    for example in Example.all {
      title = title_of(examples.text_of(example))
      <menus.MenuItem aria-label={title} on.click={library.add(examples.text_of(example))}>
        <span class="example">{title}<small>{example.about}</small></span>
      </menus.MenuItem>
    }
  </menus.Menu>
}

view ExportMenu() {
  <menus.Menu aria-label="Export" class="ghost">
    view label() {
      <Icon name={icons.share}/><span class="wide-only">"Export"</span>
    }
    <menus.MenuItem disabled={workbench.chart.rows.is_empty()} on.click={sharing.download_chart()}>
      <Icon name={icons.image_down}/>"Download the chart (SVG)"
    </menus.MenuItem>
    <menus.MenuItem on.click={sharing.download_text()}>
      <Icon name={icons.file_down}/>"Download the text"
    </menus.MenuItem>
    <menus.MenuItem on.click={sharing.copy_link()}>
      <Icon name={icons.link}/>"Copy a link"
    </menus.MenuItem>
  </menus.Menu>
}
