test "the parts of a ring are where LAYOUT.md says" {
  layout = Layout { address: 1000, slots: 4 }
  expect [layout.posted_at(), layout.threshold_at()] == [1000, 1004]
  expect [layout.taken_at(), layout.completed_at()] == [1064, 1068]
  expect [layout.descriptors_at(), layout.posts_at(), layout.completions_at()] == [1128, 1192, 1224]
  expect layout.end() == 1288
}

test "posts and completions go around their arrays" {
  layout = Layout { address: 0, slots: 4 }
  numbers: List<u32> = [0, 3, 4, 0xffff_ffff]
  expect numbers.map(number => layout.post_at(number)) == [192, 216, 192, 216]
  expect numbers.map(number => layout.completion_at(number)) == [224, 272, 224, 272]
}

const counting: List<u8> = List.filled_by(16, i => u8(i + 1))

test "a descriptor's bytes" {
  descriptor = Descriptor {
    address: 0x0807_0605_0403_0201,
    size: 0x0c0b_0a09,
    flags: 0x0e0d,
    next: 0x100f,
  }

  var memory = List.filled(16, u8(0))
  descriptor.store(edit memory, 0)
  expect memory == counting and Descriptor.load(memory, 0) == descriptor
}

test "a post's bytes" {
  post = Post { tag: 0x0403_0201, head: 0x0807_0605 }
  var memory = List.filled(8, u8(0))
  post.store(edit memory, 0)
  expect memory == counting[..8] and Post.load(memory, 0) == post
}

test "a completion's bytes" {
  completion = Completion {
    tag: 0x0403_0201,
    fault: 0x0605,
    status: 0x0807,
    written: 0x100f_0e0d_0c0b_0a09,
  }

  var memory = List.filled(16, u8(0))
  completion.store(edit memory, 0)
  expect memory == counting and Completion.load(memory, 0) == completion
}
