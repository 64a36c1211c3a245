// Prints a log's score, and ranks the announced stations by what each would add to it. With no
// announcements named, it prints what each line of the log earned.
// Each line of either file is a frequency in kHz, a mode, a call sign and an optional exchange.
#include <errno.h>
#include <inttypes.h>
#include <stdio.h>
#include <stdlib.h>
#include <string.h>
#include <strings.h>

#include "contest.h"

static const char *const mode_names[] = {
  [contest_Mode_cw] = "cw",
  [contest_Mode_phone] = "phone",
  [contest_Mode_digital] = "digital",
};

static const char *const verdict_names[] = {
  [contest_Verdict_counts] = "counts",
  [contest_Verdict_bad_call] = "not a call sign",
  [contest_Verdict_own_call] = "own call sign",
  [contest_Verdict_out_of_band] = "out of band",
  [contest_Verdict_wrong_mode] = "wrong mode",
  [contest_Verdict_unknown_region] = "unknown region",
  [contest_Verdict_bad_exchange] = "bad exchange",
  [contest_Verdict_not_eligible] = "not eligible",
  [contest_Verdict_repeat] = "repeat",
};

static _Noreturn void give_up(const char *name, int64_t line, const char *message) {
  if (line > 0) fprintf(stderr, "%s:%" PRId64 ": %s\n", name, line, message);
  else fprintf(stderr, "%s: %s\n", name, message);
  exit(1);
}

static void *resize(void *block, size_t size) {
  block = realloc(block, size);
  if (!block) give_up("rank", 0, "out of memory");
  return block;
}

// A file's contents, with a zero byte after them.
typedef struct { char *text; size_t size; } File;

static File read_file(const char *path) {
  FILE *stream = fopen(path, "rb");
  if (!stream) give_up(path, 0, strerror(errno));

  File file = {0};
  for (size_t room = 4096;; room *= 2) {
    file.text = resize(file.text, room + 1);
    file.size += fread(file.text + file.size, 1, room - file.size, stream);
    if (file.size < room) break;
  }
  if (ferror(stream)) give_up(path, 0, strerror(errno));
  fclose(stream);
  file.text[file.size] = '\0';
  return file;
}

static contest_Bytes bytes(const char *text, size_t size) {
  return (contest_Bytes){(const uint8_t *)text, size};
}

static contest_Contest compile(const char *rules_path, const char *prefixes_path, const char *call) {
  File rules = read_file(rules_path), prefixes = read_file(prefixes_path);
  contest_ContestOrCompileError compiled = contest_Contest_compile(
    bytes(rules.text, rules.size), bytes(prefixes.text, prefixes.size), bytes(call, strlen(call)));
  free(rules.text);
  free(prefixes.text);
  if (compiled.kind == contest_ContestOrCompileError_ok) return compiled.ok;

  const char *sources[] = {
    [contest_Source_rules] = rules_path,
    [contest_Source_prefixes] = prefixes_path,
    [contest_Source_own_call] = call,
  };
  contest_CompileError error = compiled.failed;
  char *message = strndup(error.message.data, error.message.size);
  give_up(sources[error.source], error.line, message ? message : "out of memory");
}

// The part of a file that's still to be read, and how many lines came before it.
typedef struct { char *next, *end; int64_t count; } Lines;

// A line without its ending, which has been overwritten with a zero byte. Numbers start at 1.
typedef struct { char *text; size_t size; int64_t number; } Line;

static Lines lines_of(File file) {
  bool has_mark = strncmp(file.text, "\xef\xbb\xbf", 3) == 0;  // Some editors write a byte order mark.
  return (Lines){.next = file.text + (has_mark ? 3 : 0), .end = file.text + file.size};
}

// Returns false at the end of the file. A line ends with LF, CR LF or a CR alone.
static bool next_line(Lines *lines, Line *line) {
  if (lines->next >= lines->end) return false;

  char *start = lines->next, *end = start;
  while (end < lines->end && *end != '\n' && *end != '\r') end++;
  lines->next = end + (end[0] == '\r' && end[1] == '\n' ? 2 : 1);
  *end = '\0';
  *line = (Line){start, end - start, ++lines->count};
  return true;
}

// These include all that the library would ignore around a call sign, so none is printed with one.
static const char spaces[] = " \t\r\f";

static bool is_blank(Line line) { return strspn(line.text, spaces) == line.size; }

static bool parse_contact(Line line, contest_Contact *contact) {
  if (strlen(line.text) != line.size) return false;  // A zero byte would hide the rest of the line.

  char *frequency = strtok(line.text, spaces), *mode = strtok(NULL, spaces), *call = strtok(NULL, spaces);
  char *exchange = strtok(NULL, spaces);
  if (!call || strtok(NULL, spaces)) return false;

  char *end;
  double hertz = strtod(frequency, &end) * 1000;
  if (*end != '\0' || !(0 < hertz && hertz < (double)INT64_MAX)) return false;

  for (contest_Mode each = 0; each < sizeof mode_names / sizeof *mode_names; each++) {
    if (strcasecmp(mode, mode_names[each]) != 0) continue;
    *contact = (contest_Contact){
      .call = bytes(call, strlen(call)), .hertz = (int64_t)(hertz + 0.5), .mode = each};
    if (exchange) contact->exchange = bytes(exchange, strlen(exchange));
    return true;
  }
  return false;
}

// The contacts' call signs and exchanges point into the file.
typedef struct { File file; contest_Contact *items; size_t size, room; } Contacts;

static void add_contact(Contacts *contacts, contest_Contact contact) {
  if (contacts->size == contacts->room) {
    contacts->room = 2 * contacts->room + 64;
    contacts->items = resize(contacts->items, contacts->room * sizeof *contacts->items);
  }
  contacts->items[contacts->size++] = contact;
}

static void free_contacts(Contacts contacts) {
  free(contacts.items);
  free(contacts.file.text);
}

// What to do with a line that can't be read.
typedef void OnBadLine(const char *path, int64_t number);

// A line that's missing from the log would make every value wrong.
static void stop_at_line(const char *path, int64_t number) {
  give_up(path, number, "expected: KHZ MODE CALL [EXCHANGE]");
}

// The network is just noisy.
static void skip_line(const char *path, int64_t number) {
  fprintf(stderr, "%s:%" PRId64 ": skipped\n", path, number);
}

static Contacts read_contacts(const char *path, OnBadLine *on_bad_line) {
  Contacts contacts = {.file = read_file(path)};
  Lines lines = lines_of(contacts.file);
  Line line;
  while (next_line(&lines, &line)) {
    if (is_blank(line)) continue;

    contest_Contact contact;
    if (parse_contact(line, &contact)) add_contact(&contacts, contact);
    else on_bad_line(path, line.number);
  }
  return contacts;
}

static void print_exchange(contest_ShownExchange exchange) {
  printf("%.*s, %s", (int)exchange.text.size, exchange.text.data, exchange.is_remembered ? "remembered" : "given");
}

// Prints why a station doesn't count and what became of its exchange, as in " (repeat; CT, given)".
static void print_remark(contest_Prospect prospect) {
  bool tells_verdict = prospect.verdict != contest_Verdict_counts;
  bool tells_exchange = prospect.exchange.is_some || prospect.is_exchange_missing;
  if (!tells_verdict && !tells_exchange) return;

  fputs(" (", stdout);
  if (tells_verdict) fputs(verdict_names[prospect.verdict], stdout);
  if (tells_verdict && tells_exchange) fputs("; ", stdout);
  if (prospect.exchange.is_some) print_exchange(prospect.exchange.value);
  if (prospect.is_exchange_missing) fputs("exchange missing", stdout);
  putchar(')');
}

static void print_prospect(const contest_Contest *contest, contest_Prospect prospect, contest_Contact contact) {
  printf("%6" PRId64 " %6" PRId64 " %5" PRId64 " %9.1f  ", prospect.gain.value, prospect.gain.points,
         prospect.gain.multipliers, (double)contact.hertz / 1000);

  // A garbled call sign may hold control characters, which mustn't reach the terminal. Nor is it in
  // any region, even if it begins with a prefix.
  if (prospect.verdict == contest_Verdict_bad_call) {
    printf("%-11s", "?");
  } else {
    printf("%-11.*s", (int)contact.call.size, (const char *)contact.call.data);
    contest_LocationOrNone location = contest_Contest_locate(contest, contact.call);
    if (location.is_some) printf(" %.*s", (int)location.value.region.size, location.value.region.data);
  }

  print_remark(prospect);
  putchar('\n');
}

// Each prospect's index is a position in `contacts`.
static void print_report(const contest_Contest *contest, contest_Score score, size_t log_size,
                         contest_ProspectList prospects, const contest_Contact *contacts) {
  printf("Score %" PRId64 ": %" PRId64 " points and %" PRId64 " multipliers, from %" PRId64 " of %zu contacts\n",
         score.total, score.points, score.multipliers, score.contacts, log_size);
  puts(" Value Points Mults       kHz  Call        Region");
  for (size_t i = 0; i < prospects.size; i++) {
    print_prospect(contest, prospects.data[i], contacts[prospects.data[i].index]);
  }
}

// This and the next return false if the score is too large.
static bool print_checked_log(const contest_Contest *contest, contest_ContactSlice log) {
  contest_CheckedLogOrTooLarge checked = contest_Contest_check(contest, log);
  if (checked.kind != contest_CheckedLogOrTooLarge_ok) return false;

  print_report(contest, checked.ok.score, log.size, checked.ok.lines, log.data);
  contest_drop_CheckedLog(&checked.ok);
  return true;
}

static bool print_ranking(const contest_Contest *contest, contest_ContactSlice log, const char *announced_path) {
  Contacts announced = read_contacts(announced_path, skip_line);
  contest_RankingOrTooLarge ranked =
    contest_Contest_rank(contest, log, (contest_ContactSlice){announced.items, announced.size});
  bool fits = ranked.kind == contest_RankingOrTooLarge_ok;
  if (fits) {
    print_report(contest, ranked.ok.score, log.size, ranked.ok.prospects, announced.items);
    contest_drop_Ranking(&ranked.ok);
  }

  free_contacts(announced);
  return fits;
}

int main(int argc, char **argv) {
  if (argc != 5 && argc != 6) {
    fputs("usage: rank RULES PREFIXES OWN-CALL LOG [ANNOUNCEMENTS]\n", stderr);
    return 2;
  }

  contest_Contest contest = compile(argv[1], argv[2], argv[3]);
  Contacts log = read_contacts(argv[4], stop_at_line);
  contest_ContactSlice logged = {log.items, log.size};
  bool fits = argc == 5 ? print_checked_log(&contest, logged) : print_ranking(&contest, logged, argv[5]);
  if (!fits) give_up(argv[4], 0, "the score is too large");

  contest_drop_Contest(&contest);
  free_contacts(log);
  if (fflush(stdout) != 0 || ferror(stdout)) give_up("standard output", 0, strerror(errno));
}
