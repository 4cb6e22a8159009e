// Asks the viewer how the dishes were that they ordered lately.
import widgets/toasts
import ../../src/questions { Question }
import ../../src/ratings
import ./stars { StarButtons, stars_text }

pub view QuestionList(questions: [Question]) {
  <ul class="card questions" aria-label="Dishes to rate">
    for question in questions {
      <li>
        <h3>"How was the {question.dish} at {question.restaurant}?"</h3>
        <StarButtons
          dish_name={question.dish}
          on.rate={
            // The question goes once it's answered, so a toast says what was saved.
            dish = copy question.dish
            await Server.ratings.rate(question.dish_id, value)
            toasts.show("You gave the {dish} {stars_text(value)}.", kind: :success)
          }
        />
        <button
          class="ghost"
          aria-label="Skip the {question.dish}"
          on.click={await Server.questions.skip(question.dish_id, question.day)}
        >
          "Skip"
        </button>
      </li>
    }
  </ul>
}
