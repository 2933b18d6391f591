// Finds the best random policy to commit to in public, when others will see the odds and respond in
// their own interest.

pub module

import ./src/fraction
import ./src/game
import ./src/odds
import ./src/outcome
import ./src/reply

pub type Fraction = fraction.Fraction
pub type Game = game.Game
pub type InvalidGame = game.InvalidGame
pub type Responder = game.Responder
pub type Response = game.Response
pub type Odds = odds.Odds
pub type InvalidOdds = odds.InvalidOdds
pub type Outcome = outcome.Outcome
pub type Reply = reply.Reply
