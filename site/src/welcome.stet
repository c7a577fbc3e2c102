// What a visitor sees.
import ../../share/cellar { Cellar, Doorway, Place }
import ../../share/measures { TankSize }
import ./fit_report { Checkpoints }
import ./sign_in { SignInForm }

const example_tank = TankSize { capacity: 2_100, height: 2_450, diameter: 1_200 }

const example_cellar = Cellar {
  way_in: [
    Place { id: 0, name: "Press room", opening: :doorway(Doorway { width: 1_900, height: 2_600 }) },
    Place {
      id: 1,
      name: "Cellar door",
      opening: :doorway(Doorway { width: 1_400, height: 2_100 }),
    },
  ],
  ceiling: 2_900,
}

pub view Welcome() {
  <main class="welcome">
    <div class="stack">
      <h1>"Will the tank go in?"</h1>
      <p>
        "Measure your doorways once, and see which of our traded-in stainless steel tanks can get into your cellar and stand up there. Then make us an offer."
      </p>
      <Checkpoints size={example_tank} pose={:on_side} cellar={example_cellar}/>
    </div>
    <SignInForm/>
  </main>
}
