import widgets/toasts
import ./address
import ./keys
import ./panel { Panel }
import ./stage { Stage }

view Page() {
  <div class="page" on.keydown={keys.press(event)}>
    <header class="banner"><h1>"The Dachshund’s Sweater"</h1></header>
    <main><Stage/><Panel/></main>
    <toasts.ToastList/>
  </div>
}
