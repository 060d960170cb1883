test "the longer branch counts, even if it jumps back to a shared ending" {
  listing = """
    0000000000000000 <f>:
       0:  je   3 <f+0x3>
       1:  nop
       2:  ret
       3:  nop
       4:  nop
       5:  jmp  1 <f+0x1>
       6:  ud2
    """
  expect longest_path(listing) == 6
}

test "code that loops, or goes on somewhere else, has no bound" {
  expect longest_path("0: nop\n1: jne 0 <f>\n2: ret") fails :loops(0)
  expect longest_path("0: rep stos %al,%es:(%rdi)\n2: ret") fails :repeats(0)
  expect longest_path("0: call 5 <f+0x5>\n5: ret") fails :leaves(0)
  expect longest_path("0: jmp *%rax\n2: ret") fails :leaves(0)
  expect longest_path("0: je 40 <g>\n2: ret") fails :leaves(0)
  expect longest_path("0: jmp 5 <f+0x5> 1: R_X86_64_PLT32 g-0x4\n5: ret") fails :leaves(0)
  expect longest_path("") fails :missing
  expect longest_path("0: nop") fails :leaves(0)
}
