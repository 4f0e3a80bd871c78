// What a visitor sees: what the desk is for, beside the sign-in form.
import ../../share/limits { Condition }
import ../../share/truck { Truck }
import ./badges { ConditionBadge }
import ./sign_in { SignInForm }
import ./truck_drawing { TruckDrawing }

const lowboy = Truck {
  weights: [13_000, 21_000, 21_000, 22_500, 22_500],
  spacings: [198, 54, 420, 54],
}

pub view Welcome() {
  <main class="welcome">
    <div class="pitch dark">
      <h1>"Heavy Load Bridge Permits"</h1>
      <p>
        "Give us your axles and your route, and find out at once how to cross each bridge. If an engineer lowers a limit, your permit changes with it."
      </p>
      <TruckDrawing truck={lowboy}/>
      <div class="row">
        for condition in Condition.all { <ConditionBadge condition={condition}/> }
      </div>
    </div>
    <div class="entrance"><SignInForm/></div>
  </main>
}
