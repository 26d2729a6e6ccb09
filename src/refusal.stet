// Why a request was refused. The client gets "ERR" and the case's name, and nothing has changed.
pub type Refusal =
  | unknown   // There's no such command.
  | bad       // An argument is missing, malformed or out of range.
  | token     // The client hasn't signed in, or its token is wrong.
  | denied    // It isn't for this client to say.
  | missing   // There's no such pour or load.
  | conflict  // It contradicts what the server was told before about that pour or load.
  | busy      // The pump, the truck or the pour still has work in hand.
  | turn      // It's out of turn, as when a load hasn't reached the stage for it.
  | over      // It's more than the truck carried.
  | future    // The time that it gives hasn't come yet.
  | ended     // The pour or the load has ended.
  | stale     // It's about a time, a hold, a deadline or a change that isn't the current one.
  | cold      // The cold joint deadline has passed, and the site hasn't overridden it.
  | halted    // The site has stopped the pour, and hasn't released it.
  | early     // The deadline hasn't passed, so there's nothing to override.
  | full      // One of the server's quotas is used up.
