#!/bin/sh
# Does what README.md tells a user to do, and releases the result. A release proves the package's
# claims again, by stricter rules than `stet prove` uses here, and that takes a few minutes.
set -eu

package=$(cd "$(dirname "$0")/.." && pwd)
work=$(mktemp -d)
trap 'rm -rf "$work"' EXIT
stet new "$work/user" tool empty > /dev/null
cd "$work/user"
stet add "$package" pen/farheap

sed -n '/^```stet$/,/^```$/{/^```/!p;}' "$package/README.md" > src/main.stet
stet release
out/main | grep '^stored [0-9]* after [1-9][0-9]*$'

# A release only proves what the program reaches. So this one makes every call, through a driver of
# its own that allocates and prints.
cat > src/main.stet <<'END'
import pen/farheap { FarHeap }
import pen/farheap/bus { Address, Bus }

type Driver { memory: List<u8>, addresses: List<Address> = [] }

Driver is Bus {
  fn read(edit self, address: Address, edit into: [u8]) {
    @addresses.push(address)
    into.copy_from(@memory[address..address + into.size])
  }

  fn write(edit self, address: Address, bytes: [u8]) {
    Console.print("writing to {address}")
    @memory[address..address + bytes.size].copy_from(bytes)
  }
}

fn main() {
  with Bus = Driver { memory: List.filled(1 << 16, u8(0)) } {
    var heap = FarHeap(start: 0, size: 1 << 16, zones: 1)
    address = heap.allocate(heap.largest_block())
    heap.flush()
    heap.free(address)
    if heap.allocate(1) == address { Console.print("used again for {heap.last_cost().reads} read") }
    capture = heap.allocate(4000)
    heap.shrink(capture, 1000)
    Console.print("the next block is {heap.allocate(4000) - capture} bytes on")
    heap.save(7)
    (_, bookmark) = FarHeap.reopen(start: 0, size: 1 << 16, zones: 1)
    Console.print("reopened at {bookmark}")
  }
}
END
stet release
out/main | grep '^used again for 1 read$'
out/main | grep '^the next block is 1024 bytes on$'
out/main | grep '^reopened at 7$'
