import icons { Icon }
import widgets/toasts
import ./views/lists { Lists }

view Page() {
  <div class="page">
    <header class="masthead">
      <h1><Icon name={icons.tally_5}/>"Overdue Task Reckoning"</h1>
    </header>
    <main><Lists/></main>
    <toasts.ToastList/>
  </div>
}
