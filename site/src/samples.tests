// What several files of tests share.

pub const every_symbol =
  "abcdefghijklmnopqrstuvwxyzABCDEFGHIJKLMNOPQRSTUVWXYZ0123456789.,…:;!?'\"-+=()/<>&♥àéîñÜåčç"
