# The protocol

A device talks to the server in UDP datagrams of at most 1,200 bytes. Any of them may be lost, repeated or reordered. The server ignores whatever it can't verify or understand.

## Datagrams
| Bytes | Field |
|-|-|
| 1 | The kind, from the table below |
| 8 | The session, which is an opaque number |
| 1 | The size of the member's name |
| 1 to 32 | The member's name |
| any | The body |
| 16 | The first half of the HMAC-SHA-256 of all the bytes before it, under the member's key |

| Kind | Name | Sent by | Body |
|-|-|-|-|
| 1 | hello | a device | Eight zero bytes |
| 2 | welcome | the server | A ticket of eight bytes |

## Joining
Send a hello, with eight fresh random bytes in place of a session, and repeat it until a welcome comes back with the same eight. The welcome's ticket is good only at the address that it was sent to.
