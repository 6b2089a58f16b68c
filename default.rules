# The rules that bounce-digest uses if it's given no --rules. Copy this file to start your own.
#
#   CAUSE: PHRASE            CAUSE is bad_address, full_mailbox, slowdown or blocked_sender.
#   provider NAME: DOMAIN…   These recipient domains are one receiving provider.
#
# A phrase matches whole words, whatever their case and the punctuation between them. No rule beats
# another: a reply that matches two causes is unclassified. So avoid phrases such as "try again
# later", which servers add to any refusal.

bad_address: user unknown
bad_address: unknown user
bad_address: user not found
bad_address: no such user
bad_address: no such mailbox
bad_address: no such recipient
bad_address: unknown recipient
bad_address: recipient unknown
bad_address: recipient not found
bad_address: invalid recipient
bad_address: invalid mailbox
bad_address: mailbox not found
bad_address: user does not exist
bad_address: mailbox does not exist
bad_address: recipient does not exist
bad_address: tried to reach does not exist
bad_address: tried to reach is disabled
bad_address: mailbox is disabled
bad_address: user doesn't have a
bad_address: unrouteable address

full_mailbox: mailbox full
full_mailbox: mailbox is full
full_mailbox: over quota
full_mailbox: overquota
full_mailbox: mailbox quota exceeded
full_mailbox: disk quota exceeded
full_mailbox: out of storage

slowdown: rate limit
slowdown: rate limited
slowdown: throttled
slowdown: too many connections
slowdown: too many messages
slowdown: receiving mail at a rate
slowdown: unexpected volume
slowdown: server busy
slowdown: greylisted
slowdown: greylisting

blocked_sender: blocked using
blocked_sender: has been blocked
blocked_sender: block list
blocked_sender: blocklist
blocked_sender: blocklisted
blocked_sender: blacklist
blocked_sender: blacklisted
blocked_sender: spamhaus
blocked_sender: as spam
blocked_sender: likely unsolicited
blocked_sender: poor reputation
blocked_sender: low reputation
blocked_sender: banned sending ip
blocked_sender: client host rejected
blocked_sender: sender rejected
blocked_sender: sender address rejected
blocked_sender: sender verify failed

provider google: gmail.com googlemail.com
provider microsoft: outlook.com hotmail.com live.com msn.com hotmail.co.uk
provider yahoo: yahoo.com ymail.com aol.com yahoo.co.uk
provider apple: icloud.com me.com mac.com
