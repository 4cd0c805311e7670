stet 55 sha384:26ddffcae810c9e652173bd82c143449b901fbec22662ef3d37be99e9c436ea6b13803723d2f2c6d0cbd96cded67af8a

// All that this program may access. If its code needs more, stet check says what to add.
limits src/main.stet
  may run nothing
  // The screen may only ask what `party.secrets_are_kept` and `app.secrets_are_kept` cover, and may
  // only change the game by `act`.
  only src/app may use src/party.stet except src/party.Party.cake, src/party.Party.menu, src/party.Party.servings, src/party.Party.serving_in_view, src/party.Party.matches_serving_in_view, src/party.Party.offers_draft, src/party.Party.revealed, src/party.Party.known_feeling, src/party.Party.worksheet_entry
  only src/main may use src/app.stet except src/app.App.act, src/app.App.knife, src/app.App.party_stars, src/app.App.total_stars, src/app.App.next_occasion
