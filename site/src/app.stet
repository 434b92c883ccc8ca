import ./desk { Desk }

view Page() {
  <main>
    <h1>"The Wait They Report"</h1>
    <section id="office"><Desk/></section>
  </main>
}
