import ./views/board { Board }
import ./views/top_bar { TopBar }

view Page() {
  <div class="app">
    <TopBar/>
    <main><Board/></main>
  </div>
}
