// What the page knows.
import ./rules/mystery { Mystery }

live mystery = Mystery(1)
pub live night = @mystery.night
