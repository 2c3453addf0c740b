// Where the quilter sets the studio's details.
import editing { Draft }
import widgets/combobox { Option }
import widgets/toasts
import ../../src/studio
import ./layout { Shell }

view StudioScreen() at "/studio" in Shell {
  live settings = await Server.studio.settings()
  var draft = Draft.of(@settings)
  var typed = ""
  live zones = Server.studio.time_zones(@typed)

  <title>"Studio"</title>
  <h1>"Studio"</h1>
  <form
    class="card short-form"
    edits={edit @draft}
    key={1}
    on.submit={
      await Server.studio.save(form)
      toasts.show("The studio's details are saved.", kind: :success)
    }
  >
    <div>
      <label>
        "Dropping off and picking up"
        <textarea value={edit @draft.directions}></textarea>
        <small>"Customers see this, so give your address, door hours and phone number."</small>
      </label>
    </div>
    <div>
      <label>
        "Time zone"
        <combobox.SelectField
          value={edit @draft.time_zone}
          options={@zones.map(names => names.map(zone_option))}
          saved={@settings.time_zone.map(zone_option)}
          on.search={@typed = value}
          required
        />
        <small>"Type the nearest large city. A promised day ends at midnight there."</small>
      </label>
    </div>
    <footer><button class="primary">"Save"</button></footer>
  </form>
}

fn zone_option(name: Text) -> Option { Option { value: name, label: name.replace("_", " ") } }
