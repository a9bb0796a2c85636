// The round trip of the messages.
part of protocol

// Each message is read as it was sent.
pub proof fn messages_read_back(job: Job, assignment: Assignment, reply: Reply) {
  claim json.try_decode<Job>(json.encode(job)) == job
  claim json.try_decode<Assignment>(json.encode(assignment)) == assignment
  claim json.try_decode<Reply>(json.encode(reply)) == reply
}
