// A trainee's screen for one scenario. The server plays each of their moves.
import ../../src/training
import ./layout { Shell }
import ./parts { BackLink }
import ./stages { Stages }

view ExerciseScreen(id: Text) at "/exercises/{id}" in Shell {
  live exercise = await Server.training.one(id)

  <title>{@exercise.brief.title}</title>
  <BackLink href="/" label="Scenarios"/>
  <Stages
    exercise={@exercise}
    on.start={await Server.training.start(id)}
    on.order={await Server.training.order(id, value.turn, value.quantity)}
    on.decide={await Server.training.choose(id, value.week, value.explanation)}
  />
}
