// The classes that someone runs. For a trainee the query is refused, and they get the error page.
import router
import ../../src/classes
import ./layout { Field, Shell }

view ClassesScreen() at "/classes" in Shell {
  live classes = await Server.classes.list()

  <title>"Classes"</title>
  <header>
    <hgroup>
      <h1>"Classes"</h1>
      <p>"Enrol a whole intake at once, open a scenario just to them, and grade their course."</p>
    </hgroup>
  </header>
  <div class="list-and-form">
    <form
      class="card"
      on.submit={
        id = await Server.classes.add(form)
        form.reset()
        router.push("/classes/{id}")
      }
    >
      <h2>"New class"</h2>
      <Field label="Class name" name="name" required autocomplete="off"/>
      <button class="primary">"Create class"</button>
    </form>
    if @classes.is_empty() {
      <p class="empty">"There are no classes yet."</p>
    } else {
      <ul class="list classes">
        for class in @classes {
          <li>
            <div>
              <a href="/classes/{class.id}">{class.name}</a>
              <small>"Created by {class.creator}"</small>
            </div>
          </li>
        }
      </ul>
    }
  </div>
}
